# weekbars

This package lays multi-day bars over a month grid, or any run of cells that wraps into rows. You
give it your items and say how many bars fit in a row. It tells you where each bar goes, and which
items a crowded day has to leave to a count such as "+2". You do the drawing.

## Laying out a month
A *cell* is a day, and cells are numbered from 0, row after row. An *item* covers the cells from its
`first` to its `last`, both included. Each row has *lanes*, the lines that bars are drawn on, from
lane 0 at the top. A *segment* is an unbroken part of an item's bar in one row.

Two things can be hidden. A *hidden day* is a cell that you leave out, such as a weekend or a
holiday, and any other cell is *shown*. A *hidden item* is one that a shown cell has no room to
draw, and so puts behind its *count*.

Add the package with `stet add PATH/TO/THIS/FOLDER local/weekbars`, and call `lay_out`:

```stet
import local/weekbars { Grid, Item }

// Weeks start on Monday, and January 2027 starts on a Friday, so the 1st is cell 4.
fn cell_of(day: Int) -> Int { day + 3 }

fn main() {
  january = Grid { cell_count: 35, cells_per_row: 7, lanes: 2, hidden_cells: [0, 1, 2, 3] }
  names = ["Trip", "Dentist", "Lunch", "Concert"]
  items = [
    Item { first: cell_of(8), last: cell_of(16) },
    Item { first: cell_of(12), last: cell_of(12) },
    Item { first: cell_of(12), last: cell_of(12), priority: 1 },
    Item { first: cell_of(13), last: cell_of(13) },
  ]

  for week, row in weekbars.lay_out(items, january).rows {
    for bar in row.segments {
      before = if bar.continues_before { "<" } else { "" }
      after = if bar.continues_after { ">" } else { "" }
      name = "{before}{names[bar.item]}{after}"
      Console.print("week {week}, lane {bar.lane}, column {bar.column}, width {bar.width}: {name}")
    }

    for cell in row.cells {
      if cell.hidden.is_empty() { continue }
      titles = cell.hidden.map(index => names[index]).join(", ")
      Console.print("week {week}, last lane, column {cell.column}: +{cell.hidden.size} ({titles})")
    }
  }
}
```
```text
week 1, lane 0, column 4, width 3: Trip>
week 2, lane 0, column 0, width 6: <Trip
week 2, lane 1, column 2, width 1: Concert
week 2, last lane, column 1: +2 (Lunch, Dentist)
```

Draw each segment by its `lane`, `column` and `width`, and draw a count in the last lane of each
cell whose `hidden` isn't empty. If there's no limit on lanes, pass `lanes: Int.max_value()`.

[weekbars.stet](weekbars.stet) describes every field. [demo/main.stet](demo/main.stet) turns dates
into cells, prints a whole month, and pins a hidden appointment to bring it into view. Build it with
`stet build demo/main.stet -o tmp/demo`.

## The rules
### Lanes and counts
- Longer items choose lanes first. Length is the whole item's, even where little of it shows. Ties
  go to the higher `priority`, then the earlier first cell, then the earlier place in your list. A
  row's `segments` and a cell's `hidden` are listed in that order too.
- Each item takes the highest lane above the last that's free on all its shown cells in the row, and
  has one segment there, over all of them.
- The rest share the last lane, which `lanes` includes. Where just one of them covers a cell, it's
  drawn there. Where two or more do, they're all hidden, so a count is never "+1". In three lanes,
  three appointments on one day all fit, and four show as two bars and "+2".
- In every shown cell, each item that covers it is either drawn or hidden, exactly once, and no
  other item is. No bar overlaps another bar or a count, or falls outside the lanes.
- A bar in the last lane is broken around each count, and nowhere else in its row. Its segments all
  stay in that lane, even where a higher one is free, and are listed from left to right.
- `continues_before` and `continues_after` are true exactly where the item goes on past that end of
  the segment: in another row, under a count, on a hidden day or outside the grid.

### Hidden days
- `hidden_columns: [5, 6]` leaves those places out of every row, and the other columns close up.
  `column_count` is how many are left, and every cell and segment lies inside it.
- `hidden_cells` leaves single cells *blank*. A blank keeps its column, but has no count. A day in a
  hidden column isn't a blank, since it has no column.
- The rows' `cells` hold each shown cell once, in order and in its column.
- A segment is over at least one shown cell. It passes over hidden days, but starts and ends on
  shown cells unless bars run on. Items that meet only on hidden days aren't in each other's way.

### Running on over blanks
With Friday blank, a trip from Tuesday to Friday stops on Thursday, marked as continuing. To draw it
through Friday, give the grid `run_over_blanks: true`.
- Each end of every segment then runs on, in its own lane and row, over the neighboring blanks that
  its item covers. It may pass a hidden column, but never ends in one or past the grid's last cell.
- If two bars in a lane reach the same blank, the one that's listed first gets it, and the other
  stops short. With cell 3 blank, items over 0–3 and 3–5 are drawn over 0–3 and 4–5.
- A segment's `first`, `last`, `column`, `width` and marks are those of the longer bar, so its ends
  may not be in the row's `cells`. Nothing else in the layout changes.

### Pins
Give an item `pinned: true` to ask that it stay in view. You can pin any number, of any length.
- A row that would hide no pinned item is laid out just as if nothing were pinned.
- If it would hide one, even in a single cell, its `pins_first` is true. All its pinned items then
  choose lanes, and are listed, before the others, and each group keeps the usual order.
- A pinned item is only hidden if each lane above the last has another pinned item in its way,
  somewhere in that row. It then shares the last lane like any other item.
- A cell's `hidden_pins` says how many of the items in its `hidden` are pinned.

### Refusals
`lay_out` fails exactly when an item ends before it starts, `cell_count` is negative, there's less
than one lane or cell per row, or a hidden column is one that no row could have. Its `Problem` names
a field, column or item that really is bad.

## What may surprise you
- **An item can have several segments in a row,** and be drawn in some cells but hidden in others.
  To tell a row's segments apart, use `item` and `first` together.
- **An item can leave no trace.** In a row where it covers no shown cell, it's neither drawn nor
  counted, even if it's pinned or bars run on. The same goes for an item outside the grid.
- **A priority isn't a pin.** It never puts an appointment ahead of a longer bar, as a pin can.
- **A count can stand under empty lanes,** which isn't rare in a month of many long bars. With three
  lanes, say two items cover 0–7 and two cover 7–13. In the second week, the first two take lanes 0
  and 1 for cell 7 alone. So cells 8 to 13 have only two items each, yet show just "+2".
- **A one-day pin can keep a long bar out of a lane for the whole row,** though other items may fit
  on either side of it. With two lanes, two items over 0–6 and a pin on cell 0, the pin takes lane 0
  and all seven cells show "+2".
- **A pin doesn't always help.** It never pushes a count out, so with one lane it's hidden wherever
  it meets another item. Pinning one item can also hide another pin that was in view.
- **One more lane can hide part of a bar that was whole,** because pins may no longer need to go
  first. Take items over 1–3, 2–3, 3–6 and 1–5, and a pin over 4–6. With two lanes, the item over
  1–3 is whole. With three, it's drawn in cell 1 and hidden in 2 and 3.

## Speed and size
A month of 200 items takes about 0.2 ms, and one of a million takes about a second, with or without
a limit on lanes. Time grows with the grid and with the cells that the items cover.

It also grows with a row's different stretches of cells times the lanes that they fill, which only
matters in very wide rows. In one row, 50,000 long bars in 17,000 lanes take about 4 seconds. With
no limit on lanes, 100,000 long bars in 1,440 cells take 6 to 8 seconds, and twice as many take
about four times as long.

A row where pins go first is laid out twice. That makes the month of a million take up to 1.5 times
as long, and the 50,000 bars about 7 seconds if a tenth are pinned. With no limit on lanes, nothing
is hidden, so pins cost nothing. Running bars on is one more pass, made only if you ask. It adds
about a quarter for a million items with no limit on lanes, and next to nothing with four lanes.

**Nothing is refused for its size.** If you lay out what others send you, set your own limits on
cells, items and lanes. Every row is built, so `Int.max_value()` doesn't mean "no limit" for
`cell_count`. A grid that's too large stops the program for lack of memory, with no `Problem` to
catch, even if the program has promised not to panic.

## What's proved
Everything under [The rules](#the-rules) is proved for every input, by the claims on `lay_out` and
the laws in [rules.stet](rules.stet). It's also proved that only one layout keeps all those rules,
so a month looks the same each time, and that every call ends without a panic, given enough memory.
None of this is left to a check at run time.

The proofs stop at the `Layout` that's returned, so they don't cover turning dates into cells, or
drawing. They take some of the standard library's claims on trust, and the last tie-break relies on
its sort being stable.

## What's only tested
- Your program can say `must not panic`, or `claim never panics` of a function that calls `lay_out`,
  and be released with nothing more to write. [test/callers.sh](test/callers.sh) releases programs
  with each promise, for any items and grid.
- [weekbars.tests](weekbars.tests) checks a `Problem`'s text, and which one is returned for input
  with several faults. The default values of `Item`, `Grid`, `Cell` and `Row` are only tested too.
- [tests/work.tests](tests/work.tests) counts how the work grows, but no test holds the package to
  the times above.
- [test/readme.sh](test/readme.sh) runs the example above, and the demo has tests of its own.

As a check on the proofs, [tests/model.tests](tests/model.tests) compares whole layouts with a slow
model, on random and extreme calendars and on every three items over a small grid.
[test/large.stet](test/large.stet) checks totals, order and overlaps for a million items and for
very wide rows, and prints their times. Both include pins, and bars that run on.
