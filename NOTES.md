# Notes

## Rules that must always hold
1. All of an item's segments in a row are in one lane. Above the last lane it has just one, over
   exactly its shown cells in that row. In the last lane, each segment is as long as it can be: it
   runs over consecutive shown cells until the item ends, the row ends or a count is in the way.
   Every segment is over at least one shown cell.
2. No segment overlaps another or a count, or falls outside the lanes that fit. No segment or cell
   falls outside `column_count`.
3. Nothing is lost or counted twice: in every shown cell, each item that covers it is either drawn
   or listed as hidden, exactly once. The cell says exactly how many of its hidden items are pinned.
4. Every item that gets no higher lane in a row belongs to the last, which is settled for each shown
   cell: one such item is drawn there, and two or more are all hidden behind a count, pinned or not.
   A count stands for nothing else.
5. A row's items have one order. Long bars come first, even where another order would hide less.
   Ties go to the higher priority, then the earlier first cell, then the earlier place in the list.
   Where pins go first, all the pinned items come before all the others, each group in that order.
   No item is kept from a lane above the last by one that comes after it. The row's segments, and
   each cell's hidden items, are listed in that order, and one item's segments from left to right.
6. A segment is marked as continuing exactly where its item goes on beyond it, even under a count.
7. A segment starts and ends on shown cells, unless the grid asks for bars to run on. Then each end
   runs on, in its own lane and row, over the neighboring blank cells that its item covers, except
   those that a segment listed before it has in that lane. Its cells, column, width and marks are
   those of the longer bar, and nothing else in the layout changes. A blank cell is a hidden cell
   that's in the grid and not in a hidden column. It isn't among a row's cells, and has no count.
8. Pins go first in exactly the rows where a pinned item would otherwise be hidden in a shown cell,
   even if that doesn't bring it into view, and each row says whether they did. Any other row is
   laid out just as if nothing were pinned.
9. A pinned item is hidden only if each lane above the last has another pinned item in its way,
   somewhere in that row.
10. A program that says `must not panic`, or `claim never panics` of a function, can call `lay_out`
    with any items and grid and be released, with nothing more asked of its author.

## Other rules
- Each row gives out its lanes afresh, so an item may change lanes, or be hidden, in its next row.
- A row whose days are all hidden is still returned, with no cells, so rows keep their numbers.
- A hidden cell that's outside the grid is ignored, and so is a hidden day that's listed twice.
- Input with several faults is refused for the first: the grid's fields in the order that they're
  declared, and then the items in the order of their list.
