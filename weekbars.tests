import tasks

// Each row's cells, as (number, column).
fn cells_of(grid: Grid) -> List<List<(Int, Int)>> {
  lay_out([], grid).rows.map(row => row.cells.map(cell => (cell.number, cell.column)))
}

test "by default, priority is 0, nothing is pinned and a row is a week with no hidden days" {
  expect Item { first: 0, last: 0 } == Item { first: 0, last: 0, priority: 0, pinned: false }
  expect Grid { cell_count: 1, lanes: 1 }
    == Grid { cell_count: 1, cells_per_row: 7, lanes: 1, hidden_columns: [], hidden_cells: [] }
}

test "cells wrap into rows, and the last row may be short" {
  grid = Grid { cell_count: 5, cells_per_row: 3, lanes: 1 }
  expect cells_of(grid) == [[(0, 0), (1, 1), (2, 2)], [(3, 0), (4, 1)]]
  expect cells_of(Grid { ..grid, cell_count: 0 }).is_empty()
  expect cells_of(Grid { ..grid, cells_per_row: Int.max_value() }).map(row => row.size) == [5]
}

test "hidden columns close up, in any order and however often they're listed" {
  grid = Grid { cell_count: 8, cells_per_row: 4, lanes: 1, hidden_columns: [2, 0, 2] }
  expect cells_of(grid) == [[(1, 0), (3, 1)], [(5, 0), (7, 1)]]
  expect lay_out([], grid).column_count == 2
}

test "column_count is a full row's, even if no row is full or no column is left" {
  high = Int.max_value()
  grid = Grid { cell_count: 2, cells_per_row: 3, lanes: 1 }
  expect lay_out([], grid).column_count == 3
  expect lay_out([], Grid { ..grid, cell_count: 0, hidden_columns: [2] }).column_count == 2
  expect lay_out([], Grid { ..grid, cells_per_row: high, hidden_columns: [high - 1] }).column_count
    == high - 1
  expect lay_out([item(0, 1)], Grid { ..grid, hidden_columns: [0, 1, 2, 1] })
    == Layout { column_count: 0, rows: [Row { cells: [], segments: [] }] }
}

test "a hidden cell leaves a blank, and one outside the grid changes nothing" {
  grid = Grid { cell_count: 6, cells_per_row: 3, lanes: 1, hidden_cells: [0, 4, -1, 99] }
  expect cells_of(grid) == [[(1, 1), (2, 2)], [(3, 0), (5, 2)]]
  expect lay_out([], grid).column_count == 3
}

test "a grid that makes no sense is refused" {
  grid = Grid { cell_count: 7, lanes: 1 }
  expect lay_out([], Grid { ..grid, cell_count: -1 }) fails :negative_cell_count
  expect lay_out([], Grid { ..grid, cells_per_row: 0 }) fails :no_cells_per_row
  expect lay_out([], Grid { ..grid, lanes: 0 }) fails :no_lanes
  expect lay_out([], Grid { ..grid, hidden_columns: [6, 7] }) fails :no_such_column(7)
  expect lay_out([], Grid { ..grid, hidden_columns: [-1] }) fails :no_such_column(-1)
}

test "an item that ends before it starts is refused, even outside the grid" {
  items = [Item { first: 0, last: 0 }, Item { first: 50, last: 49 }]
  expect lay_out(items, Grid { cell_count: 7, lanes: 1 }) fails :ends_before_start(1)
}

// What a caller would print if the input were refused.
fn refusal(items: [Item], grid: Grid) -> Text {
  _ = lay_out(items, grid) catch problem { return "{problem}" }
  "accepted"
}

test "a refusal's text says what's wrong, and with which column or item" {
  grid = Grid { cell_count: 7, lanes: 1 }
  expect refusal([], Grid { ..grid, cell_count: -1 }) == "cell_count can't be negative"
  expect refusal([], Grid { ..grid, cells_per_row: 0 }) == "cells_per_row has to be at least 1"
  expect refusal([], Grid { ..grid, lanes: 0 })
    == "lanes has to be at least 1, so that a count has somewhere to go"
  expect refusal([], Grid { ..grid, hidden_columns: [6, 9] })
    == "hidden column 9 isn't from 0 to cells_per_row - 1"
  expect refusal([item(0, 0), item(1, 1), item(5, 4)], grid)
    == "item 2 has its last cell before its first"
}

test "of several faults, the grid's come first, and then the earliest in its list" {
  items = [item(0, 0), item(2, 1), item(4, 3)]
  var grid = Grid { cell_count: -1, cells_per_row: 0, lanes: 0, hidden_columns: [0, 9, -1] }
  expect lay_out(items, grid) fails :negative_cell_count
  grid.cell_count = 7
  expect lay_out(items, grid) fails :no_cells_per_row
  grid.cells_per_row = 7
  expect lay_out(items, grid) fails :no_lanes
  grid.lanes = 1
  expect lay_out(items, grid) fails :no_such_column(9)
  grid.hidden_columns = []
  expect lay_out(items, grid) fails :ends_before_start(1)
}

fn item(first: Int, last: Int, priority: Int = 0) -> Item { Item { first, last, priority } }

// Draws each row as a line for each lane. Items are letters from a, with < and > where they
// continue, and a count is + and its number.
fn picture(items: [Item], grid: Grid) -> Text {
  layout = lay_out(items, grid)
  var lines = List<Text>()
  for row in layout.rows {
    var slots = List.filled(grid.lanes, List<Text>.filled(layout.column_count, " . "))
    for bar in row.segments {
      for at in 0..bar.width {
        before = if at == 0 and bar.continues_before { "<" } else { " " }
        after = if at == bar.width - 1 and bar.continues_after { ">" } else { " " }
        slots[bar.lane][bar.column + at] = "{before}{Char(u8(97 + bar.item))}{after}"
      }
    }

    for cell in row.cells {
      if not cell.hidden.is_empty() { slots[grid.lanes - 1][cell.column] = "+{cell.hidden.size} " }
    }

    for lane in slots { lines.push("|{lane.join("")}|") }
  }

  lines.join("\n")
}

test "a bar is cut at the ends of rows, and marked where it continues" {
  expect picture([item(6, 14), item(-3, 1), item(19, 30)], Grid { cell_count: 21, lanes: 1 }) == """
    |<b  b  .  .  .  .  a>|
    |<a  a  a  a  a  a  a>|
    |<a  .  .  .  .  c  c>|
    """
}

test "a segment says which cells it ends on and where to draw it" {
  grid = Grid { cell_count: 14, lanes: 1, hidden_columns: [0, 3] }
  expect lay_out([item(5, 11)], grid).rows[1].segments == [
    Segment {
      item: 0,
      lane: 0,
      first: 8,
      last: 11,
      column: 0,
      width: 3,
      continues_before: true,
      continues_after: false,
    },
  ]
}

test "a nine-day trip stays on top of a dozen appointments, even where little of it is in the row" {
  items = [item(4, 6)] + List.filled(12, item(7, 7, priority: 9)) + [item(6, 14)]
  grid = Grid { cell_count: 14, lanes: 3 }
  expect picture(items, grid) == """
    | .  .  .  .  .  .  n>|
    | .  .  .  .  a  a  a |
    | .  .  .  .  .  .  . |
    |<n  n  n  n  n  n  n>|
    | b  .  .  .  .  .  . |
    |+11  .  .  .  .  .  . |
    """
  expect lay_out(items, grid).rows[1].cells[0].hidden == [2, 3, 4, 5, 6, 7, 8, 9, 10, 11, 12]
}

test "ties in length go to the higher priority, the earlier start and then the earlier item" {
  items = [item(1, 2), item(0, 1), item(0, 1), item(1, 2, priority: 1)]
  expect picture(items, Grid { cell_count: 3, cells_per_row: 3, lanes: 4 }) == """
    | .  d  d |
    | b  b  . |
    | c  c  . |
    | .  a  a |
    """
}

test "a bar in the last lane is only counted on the day that's crowded" {
  items = [item(0, 7), item(1, 5), item(2, 2), item(0, 0)]
  grid = Grid { cell_count: 8, cells_per_row: 4, lanes: 2 }
  expect picture(items, grid) == """
    | a  a  a  a>|
    | d  b>+2 <b>|
    |<a  a  a  a |
    |<b  b  .  . |
    """
  expect lay_out(items, grid).rows[0].cells.map(cell => cell.hidden) == [[], [], [1, 2], []]
}

test "what's on a hidden weekend takes no lane and crowds nothing out" {
  items = [item(4, 7), item(5, 6), item(5, 5), item(6, 8), item(13, 13)]
  expect picture(items, Grid { cell_count: 14, lanes: 2, hidden_columns: [5, 6] }) == """
    | .  .  .  .  a>|
    | .  .  .  .  . |
    |<a  .  .  .  . |
    |<d  d  .  .  . |
    """
}

test "a bar passes over a blank cell, but doesn't end on one" {
  items = [item(0, 3), item(2, 2), item(4, 6)]
  expect picture(items, Grid { cell_count: 7, lanes: 1, hidden_cells: [0, 2, 6] }) == """
    | . <a  a  a  c  c> . |
    """
}

test "items outside the grid, and rows with nothing to show, have no bars" {
  grid = Grid { cell_count: 3, cells_per_row: 2, lanes: 1, hidden_cells: [2] }
  expect picture([item(-9, -1), item(3, 3), item(2, 9)], grid) == "| .  . |\n| .  . |"
  expect lay_out([item(-1, 1)], Grid { cell_count: 0, lanes: 1 }).rows.is_empty()
}

test "the most extreme cells and priorities are ranked like any others" {
  low = Int.min_value()
  high = Int.max_value()
  items = [item(0, 0, low), item(0, 0, high), item(0, high), item(low, high)]
  expect picture(items, Grid { cell_count: 2, cells_per_row: 2, lanes: 4 }) == """
    |<d  d>|
    | c  c>|
    | b  . |
    | a  . |
    """
}

// Fails the test if the layout takes more than a second of work.
fn lay_out_quickly(items: [Item], grid: Grid) -> Layout {
  tasks.isolated(limits: tasks.Limits { cpu: :total(1s) }, () => lay_out(items, grid))
}

test "a tall pile on one day gets its lanes quickly" {
  items = List.filled(30_000, item(3, 3))
  layout = lay_out_quickly(items, Grid { cell_count: 7, lanes: Int.max_value() })
  expect layout.rows[0].segments.map(bar => bar.lane) == List.filled_by(items.size, lane => lane)
}

test "long bars in a wide row get their lanes quickly" {
  // Each starts before those that chose ahead of it, so it's a long way from its start to a clash.
  items = List.filled_by(1_000, at => item(10 * at, 10 * at + 9_999, priority: at))
  grid = Grid { cell_count: 20_000, cells_per_row: 20_000, lanes: Int.max_value() }
  expect lay_out_quickly(items, grid).rows[0].segments.map(bar => (bar.item, bar.lane))
    == List.filled_by(items.size, lane => (items.size - 1 - lane, lane))
}

test "long bars go first even where another order would hide nothing" {
  items = [item(0, 2), item(4, 6), item(2, 3), item(3, 4)]
  expect picture(items, Grid { cell_count: 7, lanes: 2 }) == """
    | a  a  a  .  b  b  b |
    | .  .  c>+2 <d  .  . |
    """
}

test "one appointment hides just one day of a trip that's in the last lane" {
  expect picture([item(0, 8), item(3, 3)], Grid { cell_count: 7, lanes: 1 })
    == "| a  a  a>+2 <a  a  a>|"
  expect picture([item(0, 8), item(3, 3), item(0, 13)], Grid { cell_count: 7, lanes: 2 }) == """
    | c  c  c  c  c  c  c>|
    | a  a  a>+2 <a  a  a>|
    """
}

test "days that don't show count toward an item's length" {
  items = [item(4, 6), item(3, 4), item(4, 4)]
  expect picture(items, Grid { cell_count: 7, lanes: 2, hidden_columns: [5, 6] }) == """
    | .  .  .  .  a>|
    | .  .  .  b>+2 |
    """
}
