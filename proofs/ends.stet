// Shows that rule 7 leaves no choice of ends, for bars that are over the same shown cells.

part of weekbars

spec fn Segment.shares_no_cell_with(self, other: Segment) -> Bool {
  @lane != other.lane or @last < other.first or other.last < @first
}

// Whether each bar's numbers take in just the shown cells that it's over, and keep it apart.
spec fn numbers_suit_columns(bars: [Segment], cells: [Cell]) -> Bool {
  every i, bar in bars {
    (every cell in cells { bar.includes(cell.number) == bar.is_over(cell) })
      and every j in 0..i { bar.shares_no_cell_with(bars[j]) }
  }
}

proof fn numbers_are_right(row: Row, items: [Item], grid: Grid, row_number: Int) {
  require are_cells_of(row.cells, grid, row_number)
    and ends_are_allowed(row, items, grid, row_number)
  require bars_are_apart(row, grid.lanes)

  claim numbers_suit_columns(row.segments, row.cells)

  prove every bar in row.segments {
    every cell in row.cells { bar.includes(cell.number) == bar.is_over(cell) }
  }
}

// Bar i of row b has each end of bar i of row a. If that's blank, no earlier bar can have taken it.
proof fn has_its_end(
  a: Row,
  b: Row,
  items: [Item],
  grid: Grid,
  row_number: Int,
  i: Int,
  number: Int,
) {
  require a.matches(b) and are_cells_of(a.cells, grid, row_number) and 0 <= i < a.segments.size
  require numbers_suit_columns(a.segments, a.cells) and numbers_suit_columns(b.segments, b.cells)
  require ends_are_allowed(a, items, grid, row_number) and b.has_right_ends(items, grid, row_number)
  require any cell in a.cells { a.segments[i].is_over(cell) }
  require every j in 0..i { a.segments[j] == b.segments[j] }
  require number == a.segments[i].first or number == a.segments[i].last
  require row_number >= 0

  claim b.segments[i].includes(number)

  if grid.run_over_blanks {
    prove not is_taken(number, b.segments[i].lane, b.segments, i)
  }
}

proof fn ends_agree(a: Row, b: Row, items: [Item], grid: Grid, row_number: Int, n: Int) {
  require a.matches(b) and b.matches(a) and 0 <= n <= a.segments.size
  require a.is_finished(items, grid, row_number) and b.is_finished(items, grid, row_number)

  claim every i in 0..n { a.segments[i] == b.segments[i] }

  if n == 0 { return }
  ends_agree(a, b, items, grid, row_number, n - 1)
  numbers_are_right(a, items, grid, row_number)
  numbers_are_right(b, items, grid, row_number)
  spec i = n - 1
  has_its_end(a, b, items, grid, row_number, i, a.segments[i].first)
  has_its_end(a, b, items, grid, row_number, i, a.segments[i].last)
  has_its_end(b, a, items, grid, row_number, i, b.segments[i].first)
  has_its_end(b, a, items, grid, row_number, i, b.segments[i].last)
}

proof fn ends_are_shown(row: Row, items: [Item], grid: Grid, row_number: Int) {
  require not grid.run_over_blanks and row.is_finished(items, grid, row_number)

  claim every bar in row.segments { bar.ends_on(row.cells) }
}
