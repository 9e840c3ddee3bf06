// How a grid's cells wrap into rows and columns, and what becomes of items on hidden days.
import weekbars { Grid, Layout, Row, lay_out }
import ./notation { item, picture }

// Each row's cells, as (number, column).
fn cells_of(grid: Grid) -> List<List<(Int, Int)>> {
  lay_out([], grid).rows.map(row => row.cells.map(cell => (cell.number, cell.column)))
}

test "cells wrap into rows, and the last row may be short" {
  grid = Grid { cell_count: 5, cells_per_row: 3, lanes: 1 }
  expect cells_of(grid) == [[(0, 0), (1, 1), (2, 2)], [(3, 0), (4, 1)]]
  expect cells_of(Grid { ..grid, cell_count: 0 }).is_empty()
  expect cells_of(Grid { ..grid, cells_per_row: Int.max_value() }).map(row => row.size) == [5]
}

test "hidden columns close up, in any order and however often they're listed" {
  grid = Grid { cell_count: 8, cells_per_row: 4, lanes: 1, hidden_columns: [2, 0, 2] }
  expect cells_of(grid) == [[(1, 0), (3, 1)], [(5, 0), (7, 1)]]
  expect lay_out([], grid).column_count == 2
}

test "column_count is a full row's, even if no row is full or no column is left" {
  high = Int.max_value()
  grid = Grid { cell_count: 2, cells_per_row: 3, lanes: 1 }
  expect lay_out([], grid).column_count == 3
  expect lay_out([], Grid { ..grid, cell_count: 0, hidden_columns: [2] }).column_count == 2
  expect lay_out([], Grid { ..grid, cells_per_row: high, hidden_columns: [high - 1] }).column_count
    == high - 1
  expect lay_out([item(0, 1)], Grid { ..grid, hidden_columns: [0, 1, 2, 1] })
    == Layout { column_count: 0, rows: [Row { cells: [], segments: [] }] }
}

test "a hidden cell leaves a blank, and one outside the grid changes nothing" {
  grid = Grid { cell_count: 6, cells_per_row: 3, lanes: 1, hidden_cells: [0, 4, -1, 99] }
  expect cells_of(grid) == [[(1, 1), (2, 2)], [(3, 0), (5, 2)]]
  expect lay_out([], grid).column_count == 3
}

test "what's on a hidden weekend takes no lane and crowds nothing out" {
  items = [item(4, 7), item(5, 6), item(5, 5), item(6, 8), item(13, 13)]
  expect picture(items, Grid { cell_count: 14, lanes: 2, hidden_columns: [5, 6] }) == """
    | .  .  .  .  a>|
    | .  .  .  .  . |
    |<a  .  .  .  . |
    |<d  d  .  .  . |
    """
}

test "items outside the grid, and rows with nothing to show, have no bars" {
  grid = Grid { cell_count: 3, cells_per_row: 2, lanes: 1, hidden_cells: [2] }
  expect picture([item(-9, -1), item(3, 3), item(2, 9)], grid) == "| .  . |\n| .  . |"
  expect lay_out([item(-1, 1)], Grid { cell_count: 0, lanes: 1 }).rows.is_empty()
}
