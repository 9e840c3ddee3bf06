// How far bars run on over blank cells, when the grid asks for that.
import weekbars { Grid, lay_out }
import ./notation { columns_of, item, pin, rows_of }

fn asking(hidden_cells: List<Int>, lanes: Int, cell_count: Int = 7) -> Grid {
  Grid { cell_count, lanes, hidden_cells, run_over_blanks: true }
}

test "a trip ends on a holiday, but only if the grid asks" {
  grid = asking([4], lanes: 3)
  expect rows_of([item(1, 4)], grid) == ["A 1-4 in 0"]
  expect columns_of([item(1, 4)], grid) == [(1, 4)]

  usual = Grid { cell_count: 7, lanes: 3, hidden_cells: [4] }
  expect rows_of([item(1, 4)], usual) == ["A 1-3> in 0"]
  expect columns_of([item(1, 4)], usual) == [(1, 3)]
}

test "a bar runs on to the end of one row, and from the start of the next" {
  grid = asking([6, 7], lanes: 3, cell_count: 14)
  expect rows_of([item(4, 9)], grid) == ["A 4-6> in 0", "<A 7-9 in 0"]
  expect columns_of([item(4, 9)], grid) == [(4, 3)]
  expect columns_of([item(4, 9)], grid, row_number: 1) == [(0, 3)]
}

test "blanks still aren't cells, and an item that's only on blanks appears nowhere" {
  items = [item(1, 4), item(0, 1)]
  grid = asking([0, 1, 2], lanes: 3)
  expect rows_of(items, grid) == ["A 1-4 in 0"]
  expect columns_of(items, grid) == [(1, 4)]
  expect lay_out(items, grid).rows[0].cells.map(cell => cell.number) == [3, 4, 5, 6]
}

test "a bar passes a hidden column to reach a blank, but never ends in one" {
  items = [item(1, 4), item(1, 3)]
  grid = Grid { ..asking([3, 4], lanes: 3), hidden_columns: [3] }
  expect rows_of(items, grid) == ["A 1-4 in 0, B 1-2> in 1"]
  expect columns_of(items, grid) == [(1, 3), (1, 2)]
}

test "a broken bar runs on over a blank that's beside a count" {
  expect rows_of([item(0, 6), item(0, 5), item(2, 2)], asking([3], lanes: 2))
    == ["A 0-6 in 0, B 0-1> in 1, <B 3-5 in 1, 2 hides BC"]
}

test "no bar runs past the grid's last cell" {
  grid = asking([0, 9, 10], lanes: 2, cell_count: 10)
  expect rows_of([item(-2, 12)], grid) == ["<A 0-6> in 0", "<A 7-9> in 0"]
  expect columns_of([item(-2, 12)], grid) == [(0, 7)]
  expect columns_of([item(-2, 12)], grid, row_number: 1) == [(0, 3)]
}

test "bars run on in a row where pins go first" {
  expect rows_of([item(0, 6), pin(3, 4), item(3, 3)], asking([4], lanes: 2))
    == ["pins first: B 3-4 in 0, A 0-2> in 1, <A 4-6 in 1, 3 hides AC"]
}

test "a bar doesn't run on into the next row" {
  expect rows_of([item(5, 7)], asking([7], lanes: 2, cell_count: 14)) == ["A 5-6> in 0", ""]
}

test "a blank between two counts stays empty" {
  expect rows_of([item(0, 6), item(2, 4)], asking([3], lanes: 1))
    == ["A 0-1> in 0, <A 5-6 in 0, 2 hides AB, 4 hides AB"]
}

test "of two bars in a lane that reach the same blank, the one that's listed first gets it" {
  grid = asking([3], lanes: each(1, 3))
  expect rows_of([item(0, 3), item(3, 5)], grid) == ["A 0-3 in 0, <B 4-5 in 0"]
  expect rows_of([item(1, 3), item(3, 6)], grid) == ["B 3-6 in 0, A 1-2> in 0"]
  expect rows_of([item(0, 3), item(3, 6)], grid) == ["A 0-3 in 0, <B 4-6 in 0"]
  expect rows_of([item(0, 3), item(3, 6, priority: 1)], grid) == ["B 3-6 in 0, A 0-2> in 0"]
}

test "the later bar stops short of that blank, even with empty lanes below it" {
  expect rows_of([item(1, 4), item(4, 9)], asking([4], lanes: 3, cell_count: 14))
    == ["B 4-6> in 0, A 1-3> in 0", "<B 7-9 in 0"]
}

test "the later bar still gets the blanks that the earlier one leaves" {
  grid = asking([2, 3, 4], lanes: 2)
  expect rows_of([item(-1, 3), item(2, 5)], grid) == ["<A 0-3 in 0, <B 4-5 in 0"]
  expect rows_of([item(1, 4), item(3, 7)], grid) == ["B 3-6> in 0, A 1-2> in 0"]
  expect rows_of([item(0, 2), item(3, 5)], grid) == ["A 0-2 in 0, B 3-5 in 0"]
}

test "bars in different lanes can end on the same blank" {
  expect rows_of([item(-2, 2), item(1, 3), item(3, 4)], asking([3], lanes: 3))
    == ["<A 0-2 in 0, B 1-3 in 1, C 3-4 in 0"]
}

test "a pin only gets a blank ahead of a longer bar where pins go first" {
  grid = asking([3], lanes: 1)
  expect rows_of([item(0, 3), pin(3, 5)], grid) == ["A 0-3 in 0, <B 4-5 in 0"]
  expect rows_of([item(0, 3), pin(3, 5), item(5, 5)], grid)
    == ["pins first: B 3-4> in 0, A 0-2> in 0, 5 hides BC with 1 pinned"]
}

test "a pin that's only on a blank leaves no trace" {
  expect rows_of([pin(4, 4), item(1, 4)], asking([4], lanes: 3)) == ["B 1-4 in 0"]
}

test "no bar runs on into a row that's all blank" {
  items = [item(5, 15)]
  grid = asking([6, 7, 8, 9, 10, 11, 12, 13, 14], lanes: 2, cell_count: 21)
  expect rows_of(items, grid) == ["A 5-6> in 0", "", "<A 14-15 in 0"]
  expect lay_out(items, grid).rows[1].cells.is_empty()
  expect columns_of(items, grid) == [(5, 2)]
  expect columns_of(items, grid, row_number: 2) == [(0, 2)]
}

test "one bar gets the blanks on both sides of a hidden column" {
  items = [item(0, 4), item(2, 6)]
  grid = Grid { ..asking([2, 4], lanes: 1), hidden_columns: [3] }
  expect rows_of(items, grid) == ["A 0-4 in 0, <B 5-6 in 0"]
  expect columns_of(items, grid) == [(0, 4), (4, 2)]
}
