// When pins go first, what that changes, and how hidden pins are counted.
import weekbars { Grid, lay_out }
import ./notation { columns_of, item, pin, rows_of }

test "each cell counts the pinned items that it hides, and not those that it draws" {
  row = lay_out([pin(0, 4), pin(2, 3), item(3, 5), item(5, 5)], Grid {
    cell_count: 7,
    lanes: 1,
  }).rows[0]

  expect row.cells.map(cell => cell.hidden.size) == [0, 0, 2, 3, 2, 2, 0]
  expect row.cells.map(cell => cell.hidden_pins) == [0, 0, 2, 2, 1, 0, 0]
}

test "a pin that would be hidden goes before the long bars" {
  expect rows_of([item(0, 6), item(1, 5), item(2, 4), pin(3, 3)], Grid { cell_count: 7, lanes: 3 })
    == [
      "pins first: D 3-3 in 0, A 0-6 in 1, B 1-1> in 2, <B 5-5 in 2, "
        + "2 hides BC, 3 hides BC, 4 hides BC",
    ]
}

test "a pin that's in view changes nothing, even if other items are hidden" {
  expect rows_of([item(0, 6), pin(3, 3), item(5, 5), item(5, 5)], Grid { cell_count: 7, lanes: 2 })
    == ["A 0-6 in 0, B 3-3 in 1, 5 hides CD"]
}

test "a pin only goes first in the row that would hide it" {
  expect rows_of([item(0, 13), pin(6, 7), item(7, 7)], Grid { cell_count: 14, lanes: 2 })
    == ["A 0-6> in 0, B 6-6> in 1", "pins first: <B 7-7 in 0, <A 8-13 in 1, 7 hides AC"]
}

test "pins keep the usual order among themselves, and can still be hidden" {
  items = [item(0, 6, priority: 9), pin(3, 3), pin(3, 3, priority: 1), pin(2, 3)]
  expect rows_of(items, Grid { cell_count: 7, lanes: 2 })
    == ["pins first: D 2-3 in 0, A 0-2> in 1, <A 4-6 in 1, 3 hides CBA with 2 pinned"]
}

test "with one lane, a pin is hidden wherever it meets another item" {
  expect rows_of([item(0, 6), pin(3, 3)], Grid { cell_count: 7, lanes: 1 })
    == ["pins first: A 0-2> in 0, <A 4-6 in 0, 3 hides BA with 1 pinned"]
}

test "a pin that's only on hidden days appears nowhere and changes nothing" {
  items = [item(0, 6), pin(2, 3), pin(3, 3), item(5, 5)]
  grid = Grid { cell_count: 7, lanes: 2, hidden_columns: [3] }
  expect rows_of(items, grid) == ["A 0-6 in 0, B 2-2> in 1, D 5-5 in 1"]
  expect columns_of(items, grid) == [(0, 6), (2, 1), (4, 1)]
}

test "other items fill a lane on either side of a pin" {
  items = [item(0, 6), pin(3, 3), item(3, 3), item(0, 1), item(5, 5)]
  expect rows_of(items, Grid { cell_count: 7, lanes: 2 })
    == ["pins first: B 3-3 in 0, A 0-2> in 1, <A 4-6 in 1, D 0-1 in 0, E 5-5 in 0, 3 hides AC"]
}

test "a pin that another keeps from a lane is hidden under an item that fits there" {
  items = [pin(0, 3), pin(3, 5), item(5, 6), item(4, 6, priority: 1)]
  expect rows_of(items, Grid { cell_count: 7, lanes: 2 })
    == ["pins first: A 0-3 in 0, B 3-4> in 1, D 4-6 in 0, <C 6-6 in 1, 5 hides BC with 1 pinned"]
}

test "one hidden day of one pin sends all the row's pins first" {
  items = [item(0, 6), pin(0, 2), item(2, 2), pin(5, 5)]
  expect rows_of(items, Grid { cell_count: 7, lanes: 2 })
    == ["pins first: B 0-2 in 0, D 5-5 in 0, A 0-1> in 1, <A 3-6 in 1, 2 hides AC"]
}

test "a row says that pins went first even if every item is pinned" {
  expect rows_of([pin(0, 8), pin(3, 3)], Grid { cell_count: 14, lanes: 1 })
    == ["pins first: A 0-2> in 0, <A 4-6> in 0, 3 hides AB with 2 pinned", "<A 7-8 in 0"]
}

test "pinning one item can hide another pin that was in view" {
  grid = Grid { cell_count: 7, lanes: 2 }
  expect rows_of([item(-9, 1), item(1, 3), pin(3, 4), item(1, 1), item(4, 4), item(4, 4)], grid)
    == ["<A 0-1 in 0, <B 2-3 in 1, C 3-4 in 0, 1 hides BD, 4 hides EF"]
  expect rows_of([item(-9, 1), pin(1, 3), pin(3, 4), item(1, 1), item(4, 4), item(4, 4)], grid) == [
    "pins first: B 1-3 in 0, C 3-3> in 1, <A 0-0> in 1, E 4-4 in 0, "
      + "1 hides AD, 4 hides CF with 1 pinned",
  ]
}

test "a one-day pin can leave counts under an empty lane for the rest of the row" {
  expect rows_of([item(0, 6), item(0, 6), pin(0, 0)], Grid { cell_count: 7, lanes: 2 }) == [
    "pins first: C 0-0 in 0, 0 hides AB, 1 hides AB, 2 hides AB, 3 hides AB, 4 hides AB, "
      + "5 hides AB, 6 hides AB",
  ]
}

test "in a row with a pin, one more lane can hide part of a bar that was whole" {
  items = [item(1, 3), item(2, 3), item(3, 6), item(1, 5), pin(4, 6)]
  expect rows_of(items, Grid { cell_count: 7, lanes: 2 }) == [
    "pins first: E 4-6 in 0, D 1-1> in 1, <C 6-6 in 1, A 1-3 in 0, "
      + "2 hides DB, 3 hides DCB, 4 hides DC, 5 hides DC",
  ]

  expect rows_of(items, Grid { cell_count: 7, lanes: 3 })
    == ["D 1-5 in 0, C 3-6 in 1, A 1-1> in 2, E 4-6 in 2, 2 hides AB, 3 hides AB"]
}

test "sending pins first can leave one with no bar" {
  expect rows_of([item(2, 5), pin(2, 4), pin(0, 2)], Grid { cell_count: 7, lanes: 2 }) == [
    "pins first: C 0-2 in 0, <A 5-5 in 1, "
      + "2 hides BA with 1 pinned, 3 hides BA with 1 pinned, 4 hides BA with 1 pinned",
  ]
}

test "items fit between pins that chose from right to left" {
  items = [item(0, 6), pin(5, 5, priority: 1), pin(1, 1), item(2, 4), item(0, 2), item(6, 6)]
  expect rows_of(items, Grid { cell_count: 7, lanes: 2 }) == [
    "pins first: B 5-5 in 0, C 1-1 in 0, <A 3-6 in 1, D 2-4 in 0, F 6-6 in 0, "
      + "0 hides AE, 1 hides AE, 2 hides AE",
  ]
}

test "with no limit on lanes, a pin changes nothing" {
  expect rows_of([item(0, 6), item(0, 6), pin(3, 3)], Grid {
    cell_count: 7,
    lanes: Int.max_value(),
  }) == ["A 0-6 in 0, B 0-6 in 1, C 3-3 in 2"]
}

test "pins go first in a short last row" {
  items = [item(0, 9), pin(9, 12), item(7, 9), item(8, 8)]
  grid = Grid { cell_count: 10, cells_per_row: 4, lanes: 2, hidden_columns: [0] }
  expect rows_of(items, grid)
    == ["<A 1-3> in 0", "<A 5-7> in 0, C 7-7> in 1", "pins first: B 9-9> in 0, 9 hides AC"]
  expect lay_out(items, grid).column_count == 3
  expect columns_of(items, grid, row_number: 1) == [(0, 3), (2, 1)]
  expect columns_of(items, grid, row_number: 2) == [(0, 1)]
}
