// Shows that rule 10 leaves no choice of ends, for bars that are over the same shown cells.

part of weekbars

proof fn columns_go_up(grid: Grid, place: Int, later: Int) {
  require 0 <= place < later and not grid.hidden_columns.has(place)

  claim grid.column_of(place) < grid.column_of(later)
}

// Whether the cell with this number has a place in the grid's row, in this column.
spec fn Grid.puts(self, row: Int, number: Int, column: Int) -> Bool {
  @places(row, number) and column == @column_of(number - row * @cells_per_row)
}

proof fn columns_follow_numbers(grid: Grid, at: Int, a: Int, a_column: Int, b: Int, b_column: Int) {
  require grid.puts(at, a, a_column) and grid.puts(at, b, b_column)

  claim (a < b) == (a_column < b_column) and (b < a) == (b_column < a_column)

  spec start = at * grid.cells_per_row
  if a < b { columns_go_up(grid, a - start, b - start) }
  if b < a { columns_go_up(grid, b - start, a - start) }
}

spec fn Segment.is_placed(self, grid: Grid, at: Int) -> Bool {
  grid.puts(at, @first, @column) and grid.puts(at, @last, @column + @width - 1)
}

// A bar's columns and its cell numbers tell the same story.
proof fn includes_what_it_is_over(bar: Segment, grid: Grid, at: Int, number: Int, column: Int) {
  require bar.is_placed(grid, at) and grid.puts(at, number, column)

  claim bar.includes(number) == (bar.column <= column < bar.column + bar.width)

  columns_follow_numbers(grid, at, number, column, bar.first, bar.column)
  columns_follow_numbers(grid, at, number, column, bar.last, bar.column + bar.width - 1)
}

spec fn Segment.shares_no_cell_with(self, other: Segment) -> Bool {
  @lane != other.lane or @last < other.first or other.last < @first
}

// Whether each bar's numbers take in just the shown cells that it's over, and keep it apart.
spec fn numbers_suit_columns(bars: [Segment], cells: [Cell]) -> Bool {
  every i, bar in bars {
    (every cell in cells { bar.includes(cell.number) == bar.is_over(cell) })
      and every j in 0..i { bar.shares_no_cell_with(bars[j]) }
  }
}

proof fn numbers_are_right(row: Row, items: [Item], grid: Grid, at: Int) {
  require are_cells_of(row.cells, grid, at) and ends_are_allowed(row, items, grid, at)
  require bars_are_apart(row, grid.lanes)

  claim numbers_suit_columns(row.segments, row.cells)

  prove every bar in row.segments {
    every cell in row.cells { bar.includes(cell.number) == bar.is_over(cell) }
  } by {
    includes_what_it_is_over(bar, grid, at, cell.number, cell.column)
  }

  prove every i, bar in row.segments {
    every j in 0..i { bar.shares_no_cell_with(row.segments[j]) }
  } by {
    spec other = row.segments[j]
    columns_follow_numbers(
      grid,
      at,
      bar.last,
      bar.column + bar.width - 1,
      other.first,
      other.column,
    )
    columns_follow_numbers(
      grid,
      at,
      other.last,
      other.column + other.width - 1,
      bar.first,
      bar.column,
    )
  }
}

// Bar i of row b has each end of bar i of row a. If that's blank, no earlier bar can have taken it.
proof fn has_its_end(a: Row, b: Row, items: [Item], grid: Grid, at: Int, i: Int, number: Int) {
  require a.matches(b) and are_cells_of(a.cells, grid, at) and 0 <= i < a.segments.size
  require numbers_suit_columns(a.segments, a.cells) and numbers_suit_columns(b.segments, b.cells)
  require ends_are_allowed(a, items, grid, at) and b.has_right_ends(items, grid, at)
  require any cell in a.cells { a.segments[i].is_over(cell) }
  require every j in 0..i { a.segments[j] == b.segments[j] }
  require number == a.segments[i].first or number == a.segments[i].last
  require at >= 0

  claim b.segments[i].includes(number)

  prove every cell in a.cells {
    a.segments[i].includes(cell.number) == b.segments[i].includes(cell.number)
  }

  prove grid.places(at, number) and 0 <= number < grid.cell_count

  if grid.run_over_blanks {
    prove b.segments[i].could_reach(number, b.cells)
    prove not is_taken(number, b.segments[i].lane, b.segments, i)
  } else {
    prove any cell in a.cells { cell.number == number }
  }
}

proof fn ends_agree(a: Row, b: Row, items: [Item], grid: Grid, at: Int, n: Int) {
  require a.matches(b) and b.matches(a) and 0 <= n <= a.segments.size
  require a.is_finished(items, grid, at) and b.is_finished(items, grid, at)

  claim every i in 0..n { a.segments[i] == b.segments[i] }

  if n == 0 { return }
  ends_agree(a, b, items, grid, at, n - 1)
  numbers_are_right(a, items, grid, at)
  numbers_are_right(b, items, grid, at)
  spec i = n - 1
  has_its_end(a, b, items, grid, at, i, a.segments[i].first)
  has_its_end(a, b, items, grid, at, i, a.segments[i].last)
  has_its_end(b, a, items, grid, at, i, b.segments[i].first)
  has_its_end(b, a, items, grid, at, i, b.segments[i].last)
  prove a.segments[i] == b.segments[i]
}

proof fn ends_are_shown(row: Row, items: [Item], grid: Grid, at: Int) {
  require not grid.run_over_blanks and row.is_finished(items, grid, at)

  claim every bar in row.segments { bar.ends_on(row.cells) }
}
