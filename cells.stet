// Wraps a grid's cells into rows, and leaves out the hidden days.

part of weekbars

// A Grid's lists of hidden days, in a form that's quick to search.
data HiddenDays { columns: Set<Int>, cells: Set<Int> }

fn row_count(grid: Grid) -> Int { grid.cell_count.ceil_div(grid.cells_per_row) }

fn shown_cells(grid: Grid, hidden: HiddenDays, row: Int) -> List<Cell> {
  start = row * grid.cells_per_row
  var cells = List<Cell>(), column = 0
  for place in 0..min(grid.cells_per_row, grid.cell_count - start) {
    if hidden.columns.has(place) { continue }
    if not hidden.cells.has(start + place) { cells.push(Cell { number: start + place, column }) }
    column += 1
  }

  cells
}
