// Wraps a grid's cells into rows, and leaves out the hidden days.

part of weekbars

// No cell has this number, since cell_count is an Int.
const after_any_grid = Int.max_value()

// A Grid's lists of hidden days, in a form that's quick to search.
data HiddenDays { columns: Set<Int>, cells: Set<Int> }

fn column_count(grid: Grid, hidden_days: HiddenDays) -> Int {
  proved require grid.is_valid()
  proved require every place: Int {
    hidden_days.columns.has(place) == grid.hidden_columns.has(place)
  }

  claim result == grid.column_of(grid.cells_per_row)

  proof each_member_hides_a_column(hidden_days.columns.keys(), grid, grid.cells_per_row)
  grid.cells_per_row - hidden_days.columns.size
}

// The row's shown cells, from left to right. With its blanks too, there's a cell in each column.
fn row_cells(
  grid: Grid,
  hidden_days: HiddenDays,
  row_number: Int,
  with_blanks: Bool = false,
) -> List<Cell> {
  proved require grid.is_valid()
    and 0 <= row_number < row_count(grid)
    and hidden_days.are_those_of(grid)

  claim if with_blanks {
    are_places_of(result, grid, row_number)
  } else {
    are_cells_of(result, grid, row_number)
  }

  claim every cell in result { cell.hides_nothing() }

  start = row_number * grid.cells_per_row
  var cells = List<Cell>(), column = 0
  for place in 0..min(grid.cells_per_row, grid.cell_count - start) {
    invariant are_in_order(cells) and column == grid.column_of(place)
    invariant every cell in cells { grid.puts(row_number, cell.number, cell.column) }
    invariant every cell in cells {
      (with_blanks or grid.shows(row_number, cell.number))
        and cell.number < start + place
        and cell.column < column
        and cell.hides_nothing()
    }

    invariant every number in 0..start + place {
      if grid.shows(row_number, number) or (with_blanks and grid.places(row_number, number)) {
        has_number(cells, number)
      }
    }

    if hidden_days.columns.has(place) { continue }
    if with_blanks or not hidden_days.cells.has(start + place) {
      cells.push(Cell { number: start + place, column })
    }

    column += 1
  }

  cells
}
