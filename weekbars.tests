// Each row's cells, as (number, column).
fn cells_of(grid: Grid) -> List<List<(Int, Int)>> {
  lay_out(grid).rows.map(row => row.cells.map(cell => (cell.number, cell.column)))
}

test "cells wrap into rows, and the last row may be short" {
  grid = Grid { cell_count: 5, cells_per_row: 3, lanes: 1 }
  expect cells_of(grid) == [[(0, 0), (1, 1), (2, 2)], [(3, 0), (4, 1)]]
  expect cells_of(Grid { ..grid, cell_count: 0 }).is_empty()
  expect cells_of(Grid { ..grid, cells_per_row: Int.max_value() }).map(row => row.size) == [5]
}

test "hidden columns close up, in any order and however often they're listed" {
  grid = Grid { cell_count: 8, cells_per_row: 4, lanes: 1, hidden_columns: [2, 0, 2] }
  expect cells_of(grid) == [[(1, 0), (3, 1)], [(5, 0), (7, 1)]]
  expect lay_out(grid).column_count == 2
}

test "a hidden cell leaves a blank, and one outside the grid changes nothing" {
  grid = Grid { cell_count: 6, cells_per_row: 3, lanes: 1, hidden_cells: [0, 4, -1, 99] }
  expect cells_of(grid) == [[(1, 1), (2, 2)], [(3, 0), (5, 2)]]
  expect lay_out(grid).column_count == 3
}

test "a grid that makes no sense is refused" {
  grid = Grid { cell_count: 7, lanes: 1 }
  expect lay_out(Grid { ..grid, cell_count: -1 }) fails :negative_cell_count
  expect lay_out(Grid { ..grid, cells_per_row: 0 }) fails :no_cells_per_row
  expect lay_out(Grid { ..grid, lanes: 0 }) fails :no_lanes
  expect lay_out(Grid { ..grid, hidden_columns: [6, 7] }) fails :no_such_column(7)
  expect lay_out(Grid { ..grid, hidden_columns: [-1] }) fails :no_such_column(-1)
}
