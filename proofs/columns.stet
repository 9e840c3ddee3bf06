// Shows that column_count is the number of columns that are shown, and that every row fits in them.

part of weekbars

// Counts the first n places, one at a time. The members are the hidden columns, without repeats.
proof fn each_member_hides_a_column(members: [Int], grid: Grid, n: Int) {
  require n >= 0 and members.all_distinct(member => member)
  require every member in members { member >= 0 and grid.hidden_columns.has(member) }
  require every place in grid.hidden_columns { members.has(place) }

  claim grid.column_of(n) + members.count(member => member < n) == n

  if n > 0 {
    each_member_hides_a_column(members, grid, n - 1)
    prove members.count_of(n - 1) == Int(members.has(n - 1))
  }
}

proof fn row_fits(row: Row, items: [Item], grid: Grid, row_number: Int) {
  require are_cells_of(row.cells, grid, row_number)
    and ends_are_allowed(row, items, grid, row_number)

  claim row.fits_in(grid.column_of(grid.cells_per_row))
}

proof fn rows_fit(rows: [Row], items: [Item], grid: Grid) {
  require every row_number, row in rows {
    are_cells_of(row.cells, grid, row_number) and ends_are_allowed(row, items, grid, row_number)
  }

  claim every row_number, row in rows { row.fits_in(grid.column_of(grid.cells_per_row)) } by {
    row_fits(row, items, grid, row_number)
  }
}
