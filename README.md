# weekbars

Lays multi-day bars over a month grid, or any run of cells that wraps into rows. It cuts items at
the ends of rows, gives lanes to the longest first, and gives up a crowded cell's last lane to a
count of the rest. You can pin the items that must stay in view. It returns where everything goes,
and you do the drawing.

Add it to a program with `stet add PATH/TO/THIS/FOLDER local/weekbars`.

```stet
import local/weekbars { Grid, Item }

fn main() {
  names = ["Trip", "Dentist", "Lunch", "Concert"]
  items = [
    Item { first: 4, last: 12 },  // Cells count from 0, and both ends are included.
    Item { first: 8, last: 8 },
    Item { first: 8, last: 8, priority: 1 },
    Item { first: 9, last: 9 },
  ]

  layout = weekbars.lay_out(items, Grid { cell_count: 14, cells_per_row: 7, lanes: 2 })
  for week, row in layout.rows {
    for bar in row.segments {
      name = "{if bar.continues_before { "<" } else { "" }}{names[bar.item]}"
        + if bar.continues_after { ">" } else { "" }
      Console.print("week {week}, lane {bar.lane}, column {bar.column}, width {bar.width}: {name}")
    }

    for cell in row.cells {
      if cell.hidden.is_empty() { continue }
      titles = cell.hidden.map(index => names[index]).join(", ")
      Console.print("week {week}, last lane, column {cell.column}: +{cell.hidden.size} ({titles})")
    }
  }
}
```
```text
week 0, lane 0, column 4, width 3: Trip>
week 1, lane 0, column 0, width 6: <Trip
week 1, lane 1, column 2, width 1: Concert
week 1, last lane, column 1: +2 (Lunch, Dentist)
```

[weekbars.stet](weekbars.stet) describes every field. [demo/main.stet](demo/main.stet) turns dates
into cells, prints a whole month, and then pins a hidden appointment to bring it into view. Build it
with `stet build demo/main.stet -o tmp/demo`.

Your program can say `must not panic`, or `claim never panics` of a function that calls `lay_out`,
and be released with nothing more to write. Neither rules out [running out of memory](#size-limits).

## How it lays things out
- **Order.** Longer items choose first, and each takes the highest lane above the last that's free
  all along its part of the row. Length is the whole item's, even where little of it shows. Ties go
  to the higher priority, then the earlier first cell, then the earlier place in your list. A row's
  `segments` and a cell's `hidden` are listed in that order too. Only a [pin](#pins)
  changes it.
- **Counts.** The rest of a row's items share its last lane. Where just one of them covers a cell,
  it's drawn there. Where two or more do, the cell lists them all as `hidden`, so a count is never
  "+1". `lanes` includes that lane, so a cell's three appointments fit in three lanes, and four show
  as two bars and "+2". Draw a count in the last lane of each cell whose `hidden` isn't empty. If
  there's no limit on lanes, pass `Int.max_value()`.
- **A count can stand under empty lanes,** even in a cell with no more items than lanes. A bar keeps
  to one lane in its row, and is whole in any lane above the last, so it can't use one that's taken
  on even one of its days there. With 14 cells and three lanes, say two items cover 0–7 and two
  cover 7–13. In the second week, the first two take lanes 0 and 1 for cell 7 alone, which leaves
  the others to share the last. So cells 8 to 13 each have two items and three lanes, and show no
  bar, just "+2". That isn't rare in a month of many long bars, and one [pin](#pins) can do it too.
- **Broken bars.** A bar in the last lane is broken around each count, so **an item can have several
  segments in a row**, and can be drawn in some cells and hidden in others. Its segments are all in
  that lane, even where a higher one is free, and are listed from left to right. To tell a row's
  segments apart, use `item` and `first` together. A bar in any other lane is whole in its row.
- **Hidden days.** `hidden_columns: [5, 6]` leaves those places out of every row, and the other
  columns close up. `hidden_cells` leaves single cells blank. A segment passes over a blank, but
  doesn't start or end on one unless you [ask for that](#ending-on-a-blank). Items that meet only on
  a hidden day don't break each other. An item that covers only hidden days, or is outside the grid,
  doesn't appear.
- **Marks.** `continues_before` and `continues_after` say that the item goes on past that end of
  the segment: in another row, under a count, on a hidden day or outside the grid.
- **Refusals.** `lay_out` fails with a `Problem` for an item that ends before it starts, a negative
  `cell_count`, fewer than one lane or cell per row, or a hidden column that no row could have.

## Pins
Write `Item { first: 8, last: 8, pinned: true }` to say "show this one". You can pin any number of
items, of any length.
- **A pin isn't a priority.** A priority only breaks ties between items of the same length, in every
  row, so it never puts an appointment ahead of a longer bar. A pin goes ahead of every unpinned
  item, whatever its length or priority, but only in a row that needs it.
- **When pins go first.** A row that would hide no pinned item is laid out just as if nothing were
  pinned. If it would hide one, even in a single cell, all of the row's pinned items choose lanes
  before the others, and its `pins_first` is true. Each group keeps the order above, and `segments`
  and `hidden` list the pinned first. A one-day pin then keeps a long bar out of its lane for the
  whole row, and other items may fill the lane on either side of it.
- **One pin can leave a lane nearly empty.** With two lanes, two items over 0–6 and a pin on cell 0,
  the pin takes lane 0 and the others share the last. All seven cells show "+2", and six of those
  counts stand under an empty lane.
- **One more lane can hide part of a bar that was whole,** in a row with a pin, because pins may no
  longer need to go first. Take items over 1–3, 2–3, 3–6 and 1–5, and a pin over 4–6. With two
  lanes, pins go first, and the item over 1–3 is whole. With three they don't, and it's only drawn
  in cell 1, and hidden in 2 and 3.
- **A pinned item can still be hidden,** if each lane above the last has another pinned item in its
  way, somewhere in that row. It then shares the last lane like any other item, and never pushes a
  count out. So with one lane, it's hidden wherever it meets another item. Pinning one item can also
  hide another pin that was in view.
- **Flagging a count.** A cell's `hidden_pins` says how many of its `hidden` items are pinned.
  They're still in that list, and part of its count.

## Ending on a blank
With Friday left blank as a holiday, a trip from Tuesday to Friday stops on Thursday, and is marked
as continuing. To draw it through Friday, with no mark, ask for bars to run on:
`Grid { cell_count: 7, lanes: 3, hidden_cells: [4], run_over_blanks: true }`.
- **Each end of a segment runs on,** in its own lane and row, over the neighboring blanks that its
  item covers. That goes for the last lane too, with pins or without. Its `first`, `last`, `column`,
  `width` and marks are those of the longer bar, so `first` and `last` may not be in the row's
  `cells`. Draw it by `column` and `width`.
- **Segments only get longer.** None is added or removed, and the lanes, the counts, the order of
  each list and `pins_first` stay as they were. A blank still isn't in `cells`, and has no count. An
  item that's only on hidden days in a row still doesn't appear there.
- **A day in a hidden column isn't a blank,** since it has no place. A bar may pass it to reach a
  blank, but never ends on it. Nor does a bar run past the grid's last cell.
- **Bars still never overlap.** Two items that only meet on hidden days can share a lane, and so may
  both reach the same blank. The one that's listed first in `segments` gets it, and the other stops
  short, marked as continuing. With cell 3 blank, items over 0–3 and 3–5 are drawn over 0–3 and 4–5.

## Speed
A month with 200 items takes about 0.2 ms, and one with a million items takes about a second, with
or without a limit on lanes. Time grows with the grid and with the cells that the items cover. It
also grows with a row's different stretches of cells times the lanes that they fill, which only
matters in very wide rows: 50,000 long bars in 17,000 lanes of one row take about 4 seconds.

A row where pins go first is laid out twice. So the month of a million items takes about 1.5 times
as long when some or all of them are pinned, and that very wide row takes about 7 seconds with a
tenth of its bars pinned and `lanes: 17_000`, which hides a few. With no limit on lanes nothing is
hidden, so it still takes about 4.

Running bars on is one more pass over the grid and the segments, which is only made if you ask. It
adds about a quarter for a million items with no limit on lanes, and next to nothing with four.

## Size limits
**Nothing is refused for its size, so a program that lays out what others send it has to set its own
limits,** on cells, items and lanes.
- `Int.max_value()` means "no limit" for `lanes`, but not for `cell_count`. Every row is built, so a
  grid that's too large stops the program for lack of memory, with no `Problem` to catch. That holds
  even for a program that says `must not panic`.
- With no limit on lanes, 100,000 long bars in one row of 1,440 cells take 6 to 8 seconds, and twice
  as many take about four times as long.

## What's proved
These hold for every input, whether or not bars run on. They're the claims on `lay_out`, and
the laws that follow from them in [rules.stet](rules.stet). A *shown* cell is one that isn't a
hidden day, and *hidden* items are those behind a count. An item that's only on hidden days is
neither drawn nor counted, even if it's pinned.
- All of an item's segments in a row are in one lane. Above the last lane it has just one, over
  exactly the row's shown cells that the item covers.
- A segment is over at least one shown cell, and only over cells that its item covers. Within a row,
  a bar is only kept off one of its item's shown cells by a count that lists the item.
- A segment is as long as it can be, so a bar is never split between neighboring shown cells.
- A segment starts and ends on shown cells of its row, or may end on blanks if bars run on. Its
  column and width are those of its ends. It's marked as continuing exactly where its item goes on
  beyond it.
- If bars run on, each end of a segment takes all the neighboring blanks in its row that its item
  covers, except those that a segment listed before it has in the same lane.
- Running on only lengthens segments. The row has the same cells, counts and `pins_first` as it
  would otherwise, and the same segments in the same order and lanes, none shorter at either end.
- No bar overlaps another bar or a count, and every bar is in one of the lanes that fit.
- In every shown cell, each item that covers it is either visible or listed as hidden, exactly
  once. The visible items plus the hidden count equal the items that cover the cell.
  `hidden_pins` is exactly the number of its hidden items that are pinned.
- A count stands for at least two items. Each covers that cell, and has no higher lane in that row.
- Items choose lanes as Order says, with all its tie-breaks, and with the pinned first if the row's
  `pins_first` is true. An item is only kept from a higher lane by one that chose before it, and is
  in its way there. It's only hidden if it was kept from every lane above the last.
- `segments` and `hidden` are listed in that same order, and one item's segments from left to right.
- A row's `pins_first` is true exactly if laying it out with no pins would hide an item that you
  pinned. Otherwise the row is just as it would be with no pins, down to the order of its lists.
- A pinned item is only hidden if each lane above the last has another pinned item over one of its
  cells in that row.
- The rows hold each cell that isn't a hidden day, once, in order and in the right column.
- `column_count` is exactly the number of columns that aren't hidden, and every cell and every
  segment lies inside it.
- These rules leave nothing free: for given items and a given grid, only one layout keeps them all.
  So a month looks the same each time.
- A call fails exactly when its input is one of those listed under Refusals. Its `Problem` is true
  of that input: the field, the hidden column or the item that it names is a bad one.
- Every call ends, and none panics, given enough memory.

The proofs stop at the `Layout` that's returned, so turning dates into cells and drawing are up to
you. They take some of the standard library's claims on trust, and the last tie-break relies on its
sort being stable. None of these rules is left to a check at run time.

## What's only tested
- A `Problem`'s text, and which one is returned for input with several faults.
- The default values of `Item`, `Grid`, `Cell` and `Row`.
- How the work grows, which [tests/work.tests](tests/work.tests) counts in steps.
- The example above, which [test/readme.sh](test/readme.sh) runs in a project of its own, and the
  demo.
- That a program which promises not to panic can be released. [test/callers.sh](test/callers.sh)
  releases some in a project of their own, with each promise, and for any items and grid.

The tests also compare whole layouts with a slow model: on random calendars, with extreme cells and
priorities, with pins, with no limit on lanes, with bars that run on, and on every three items over
a small grid. [test/large.stet](test/large.stet) checks the totals, the order and that no bars
overlap, for a million items and for the very wide row, also with pins and with bars that run on. It
prints how long they take, but no test holds the package to the times given above.
