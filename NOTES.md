# Notes

## Rules that must always hold
1. All of an item's segments in a row are in one lane. Above the last lane it has just one, over
   exactly its shown cells in that row. In the last lane, each segment is as long as it can be: it
   runs over consecutive shown cells until the item ends, the row ends or a count is in the way.
   Every segment is over at least one shown cell.
2. No segment overlaps another or a count, or falls outside the lanes that fit. No segment or cell
   falls outside `column_count`.
3. Nothing is lost or counted twice: in every shown cell, each item that covers it is either drawn
   or listed as hidden, exactly once. The cell says exactly how many of its hidden items are pinned.
4. A count always stands for at least two items that cover its cell, none of which has a higher lane
   in that row.
5. No item is kept from a lane above the last by one that comes after it. Long bars come first. Ties
   go to the higher priority, then the earlier first cell, then the earlier place in the list. In a
   row where pins go first, all the pinned items come before all the others, each group in that
   order. Every item that gets none of those lanes belongs to the last, which is settled for each
   shown cell: one such item is drawn there, and two or more are all hidden behind a count, pinned
   or not.
6. A segment is marked as continuing exactly where its item goes on beyond it, even under a count.
7. A row's segments, and each cell's hidden items, are listed in the order of rule 5. One item's
   segments go from left to right.
8. Pins go first in exactly the rows where a pinned item would otherwise be hidden in a shown cell,
   even if that doesn't bring it into view, and each row says whether they did. Any other row is
   laid out just as if nothing were pinned.
9. A pinned item is hidden only if each lane above the last has another pinned item in its way,
   somewhere in that row.
10. A segment starts and ends on shown cells, unless the grid asks for bars to run on. Then each end
    runs on, in its own lane and row, over the neighboring blank cells that its item covers, except
    those that a segment listed before it has in that lane. A blank cell is a hidden cell that's in
    the grid and not in a hidden column. It isn't among a row's cells, and has no count. A segment's
    cells, column, width and marks are those of the bar as it's drawn.
11. Asking for bars to run on only lengthens segments. It adds none and removes none, and changes no
    lane, no count, no list's order, and not whether pins go first.
12. A program that says `must not panic`, or `claim never panics` of a function, can call `lay_out`
    with any items and grid and be released, with nothing more asked of its author.

## Other rules
- Length decides first, and priority only breaks its ties. So an urgent appointment can be hidden
  under unimportant long bars, unless it's pinned.
- Length is the whole item's, hidden days and all. So with weekends hidden, Friday to Sunday shows
  as one day, and still goes before Thursday to Friday.
- Long bars go first, even where another order would hide less.
- Hidden days are both columns and single cells, and an item that's only on hidden days appears
  nowhere, not even in a count.
- Very wide rows are fast enough at the speed that README.md gives.
- Each row gives out its lanes afresh, so an item may change lanes, or be hidden, in its next row.
- A row whose days are all hidden is still returned, with no cells, so rows keep their numbers.
- A hidden cell that's outside the grid is ignored, and so is a hidden day that's listed twice.
- Input with several faults is refused for the first: the grid's fields in the order that they're
  declared, and then the items in the order of their list.
