// The terms in which lay_out's claims are written. They're never compiled, and call none of the
// code that they judge.

part of weekbars

pub spec fn Item.covers(self, number: Int) -> Bool { @first <= number <= @last }

pub spec fn Grid.is_valid(self) -> Bool {
  @cell_count >= 0
    and @cells_per_row >= 1
    and @lanes >= 1
    and every column in @hidden_columns { 0 <= column < @cells_per_row }
}

// Whether the cell with this number is in that row, and isn't a hidden day.
pub spec fn Grid.shows(self, row: Int, number: Int) -> Bool {
  place = number - row * @cells_per_row
  0 <= place < @cells_per_row
    and number < @cell_count
    and not @hidden_columns.has(place)
    and not @hidden_cells.has(number)
}

// How many columns are shown before this place in a row.
pub spec fn Grid.column_of(self, place: Int) -> Int {
  range_list(0, place).count(earlier => not @hidden_columns.has(earlier))
}

// Whether each cell has a higher number and a later column than those before it.
pub spec fn are_in_order(cells: [Cell]) -> Bool {
  every i in 0..cells.size {
    every j in 0..i {
      cells[j].number < cells[i].number and cells[j].column < cells[i].column
    }
  }
}

// Whether these are all the cells that the grid shows in that row, and no others, in their columns.
pub spec fn are_cells_of(cells: [Cell], grid: Grid, row: Int) -> Bool {
  are_in_order(cells)
    and (every cell in cells { grid.shows(row, cell.number) })
    and (every cell in cells {
      cell.column == grid.column_of(cell.number - row * grid.cells_per_row)
    })
    and every number in 0..grid.cell_count {
      if grid.shows(row, number) {
        any cell in cells { cell.number == number }
      }
    }
}
