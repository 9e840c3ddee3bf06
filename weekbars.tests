// The input that lay_out accepts and refuses. Its layouts are tested in tests/, by subject.
import ./tests/notation { item }

test "by default, priority is 0, nothing is pinned and a row is a week with no hidden days" {
  expect Item { first: 0, last: 0 } == Item { first: 0, last: 0, priority: 0, pinned: false }
  expect Grid { cell_count: 1, lanes: 1 }
    == Grid { cell_count: 1, cells_per_row: 7, lanes: 1, hidden_columns: [], hidden_cells: [] }
}

test "a grid that makes no sense is refused" {
  grid = Grid { cell_count: 7, lanes: 1 }
  expect lay_out([], Grid { ..grid, cell_count: -1 }) fails :negative_cell_count
  expect lay_out([], Grid { ..grid, cells_per_row: 0 }) fails :no_cells_per_row
  expect lay_out([], Grid { ..grid, lanes: 0 }) fails :no_lanes
  expect lay_out([], Grid { ..grid, hidden_columns: [6, 7] }) fails :no_such_column(7)
  expect lay_out([], Grid { ..grid, hidden_columns: [-1] }) fails :no_such_column(-1)
}

test "an item that ends before it starts is refused, even outside the grid" {
  items = [Item { first: 0, last: 0 }, Item { first: 50, last: 49 }]
  expect lay_out(items, Grid { cell_count: 7, lanes: 1 }) fails :ends_before_start(1)
}

// What a caller would print if the input were refused.
fn refusal(items: [Item], grid: Grid) -> Text {
  _ = lay_out(items, grid) catch problem { return "{problem}" }
  "accepted"
}

test "a refusal's text says what's wrong, and with which column or item" {
  grid = Grid { cell_count: 7, lanes: 1 }
  expect refusal([], Grid { ..grid, cell_count: -1 }) == "cell_count can't be negative"
  expect refusal([], Grid { ..grid, cells_per_row: 0 }) == "cells_per_row has to be at least 1"
  expect refusal([], Grid { ..grid, lanes: 0 })
    == "lanes has to be at least 1, so that a count has somewhere to go"
  expect refusal([], Grid { ..grid, hidden_columns: [6, 9] })
    == "hidden column 9 isn't from 0 to cells_per_row - 1"
  expect refusal([item(0, 0), item(1, 1), item(5, 4)], grid)
    == "item 2 has its last cell before its first"
}

test "of several faults, the grid's come first, and then the earliest in its list" {
  items = [item(0, 0), item(2, 1), item(4, 3)]
  var grid = Grid { cell_count: -1, cells_per_row: 0, lanes: 0, hidden_columns: [0, 9, -1] }
  expect lay_out(items, grid) fails :negative_cell_count
  grid.cell_count = 7
  expect lay_out(items, grid) fails :no_cells_per_row
  grid.cells_per_row = 7
  expect lay_out(items, grid) fails :no_lanes
  grid.lanes = 1
  expect lay_out(items, grid) fails :no_such_column(9)
  grid.hidden_columns = []
  expect lay_out(items, grid) fails :ends_before_start(1)
}
