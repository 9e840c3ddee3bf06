// Lays multi-day bars over a month grid, or any run of cells that wraps into rows.

pub module

part cells

// Cells are numbered from 0, row after row. Hiding a cell doesn't renumber the others.
pub data Grid {
  // How many cells there are, hidden ones included. The last row may be short.
  cell_count: Int,
  cells_per_row: Int = 7,
  // How many lanes fit in a row, including the one that a count would take.
  lanes: Int,
  // Places in every row to leave out, from 0, such as the weekend. The other columns close up.
  hidden_columns: List<Int> = [],
  // Single cells to leave blank, such as a holiday. They keep their place, so columns line up.
  hidden_cells: List<Int> = [],
}

// A cell that's shown.
pub data Cell {
  number: Int,
  // Where to draw it, from 0, once the hidden columns have closed up.
  column: Int,
}

pub data Row {
  // The cells that are shown, in order.
  cells: List<Cell>,
}

pub data Layout {
  // How many columns a full row has, once the hidden ones are left out.
  column_count: Int,
  rows: List<Row>,
}

pub type Problem = negative_cell_count | no_cells_per_row | no_lanes | no_such_column(Int)

Problem is Shown {
  fn text(self) -> Text {
    match self {
      :negative_cell_count => "cell_count can't be negative"
      :no_cells_per_row => "cells_per_row has to be at least 1"
      :no_lanes => "lanes has to be at least 1, so that a count has somewhere to go"
      :no_such_column(column) => "hidden column {column} isn't from 0 to cells_per_row - 1"
    }
  }
}

pub fn lay_out(grid: Grid) -> Layout fails Problem {
  check_grid(grid)

  hidden = HiddenDays { columns: Set.of(grid.hidden_columns), cells: Set.of(grid.hidden_cells) }
  rows = List.filled_by(row_count(grid), row => Row { cells: shown_cells(grid, hidden, row) })
  Layout { column_count: grid.cells_per_row - hidden.columns.size, rows }
}

fn check_grid(grid: Grid) fails Problem {
  if grid.cell_count < 0 { fail :negative_cell_count }
  if grid.cells_per_row < 1 { fail :no_cells_per_row }
  if grid.lanes < 1 { fail :no_lanes }

  // Ignoring such a column would show Saturday to a caller who numbered the weekend 6 and 7.
  for column in grid.hidden_columns {
    if not (0 <= column < grid.cells_per_row) { fail :no_such_column(column) }
  }
}
