# Notes

## Open questions
- **Should one crowded day hide a long bar for its whole row?** A bar in the last lane gives way to
  a count. So with one lane, or two lanes and a longer bar above it, a single appointment turns a
  week of the nine-day trip into "+1 +1 +1 +2 +1 +1 +1". The alternative is to break the bar around
  the crowded day, so that an item could have several segments in a row.
- **Can a priority outrank length?** SPEC.md says "long bars first" and doesn't say what priorities
  do. Here length decides, and priority settles ties. So appointments never take a lane from the
  nine-day trip, but an urgent appointment can be hidden behind unimportant long bars.
- **Is a bar as long as its item, or as what shows of it?** Here it's the whole item, hidden days
  and all. So with weekends hidden, Friday to Sunday shows as one day, and still goes before
  Thursday to Friday.
- **Should "long bars first" give way when another order would hide nothing?** In two lanes, bars
  over cells 0–2 and 4–6 both take the top lane. Bars over 2–3 and 3–4 then collide in the last lane
  and are counted, though no cell has more than two items. Here long bars always go first.
- **Are "hidden days" weekdays or single dates?** Both are offered: `hidden_columns` and
  `hidden_cells`.

## Rules that must always hold
1. A bar stays in one lane throughout a row, and is drawn over exactly the days of its item there.
2. No bar overlaps another bar or a count, or falls outside the lanes that fit. No bar or cell falls
   outside `column_count`.
3. Nothing is lost or counted twice: in every cell, the visible items plus the hidden ones are
   exactly the items that cover it.
4. A count appears only where something is really hidden.
5. Long bars come first: no bar is pushed down or out by a shorter one, except that the last lane
   goes to a count when two bars want it. Ties go to the higher priority, then the earlier first
   cell, then the earlier place in the list.
6. A bar is marked as continuing exactly where its item goes on beyond it.
7. A row's segments, and each cell's hidden items, are listed in the order of rule 5.

## Other rules
- Each row gives out its lanes afresh, so an item may change lanes, or be hidden, in its next row.
- A row whose days are all hidden is still returned, with no cells, so rows keep their numbers.
- A hidden cell that's outside the grid is ignored, and so is a hidden day that's listed twice.
- Input with several faults is refused for the first: the grid's fields in the order that they're
  declared, and then the items in the order of their list.
