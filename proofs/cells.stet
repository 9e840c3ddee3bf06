// The terms for a grid's rows and cells, as cells.stet hands them on.

part of weekbars

spec fn HiddenDays.are_those_of(self, grid: Grid) -> Bool {
  (every place: Int { @columns.has(place) == grid.hidden_columns.has(place) })
    and every number: Int { @cells.has(number) == grid.hidden_cells.has(number) }
}

spec fn row_count(grid: Grid) -> Int { grid.cell_count.ceil_div(grid.cells_per_row) }

spec fn Cell.hides_nothing(self) -> Bool { @hidden.is_empty() and @hidden_pins == 0 }

spec fn has_number(cells: [Cell], number: Int) -> Bool {
  any cell in cells { cell.number == number }
}

// Whether these are all the cells that have a place in that row, in their columns.
spec fn are_places_of(placed: [Cell], grid: Grid, row_number: Int) -> Bool {
  are_in_order(placed)
    and (every cell in placed { grid.puts(row_number, cell.number, cell.column) })
    and every number in 0..grid.cell_count {
      if grid.places(row_number, number) { has_number(placed, number) }
    }
}
