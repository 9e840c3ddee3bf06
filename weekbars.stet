// Lays multi-day bars over a month grid, or any run of cells that wraps into rows.

pub module

// A caller can only rely on this line if Stet can see that every `proved require` returns. It can't
// for one that calls compiled code of ours, is_sorted or Int.max_value, so use spec functions and
// constants there. The package's own proofs pass either way, and only test/callers.sh notices.
must not panic

import ./lanes { Span }

// The steps come in this order, and rules.stet has the terms of lay_out's claims. In all of them:
// - An `index` picks an item, and a `turn` picks one from a queue.
// - A `number` picks a cell of the grid, and a `row_number` picks a row.
// - A `place` is a day's place in its row, and a `column` is the same once hidden columns close up.
// - A `position` picks one of a list of a row's cells, and a `piece` one of its pieces.
part cells, queues, pieces, rows, bars, blanks, rules
part proofs/cells, proofs/queues, proofs/pieces, proofs/rows, proofs/bars, proofs/blanks
part proofs/columns, proofs/counting, proofs/pins, proofs/matching, proofs/ends, proofs/unique

// Something that covers the cells from first to last, both included. It may begin before the grid
// or end after it. The layout refers to an item by its index in the list that it was given.
pub data Item {
  first: Int,
  last: Int,
  // Among items of the same length, a higher priority gets a lane sooner.
  priority: Int = 0,
  // In a row that would otherwise hide a pinned item, those that are pinned choose lanes first.
  pinned: Bool = false,
}

// Cells are numbered from 0, row after row. Hiding a cell doesn't renumber the others.
pub data Grid {
  // How many cells there are, hidden ones included. The last row may be short.
  cell_count: Int,
  cells_per_row: Int = 7,
  // How many lanes fit in a row, including the one that a count would take.
  lanes: Int,
  // Places in every row to leave out, from 0, such as the weekend. The other columns close up.
  hidden_columns: List<Int> = [],
  // Single cells to leave blank, such as a holiday. They keep their place, so columns line up.
  hidden_cells: List<Int> = [],
  // Whether each end of a bar runs on over the neighboring blank cells that its item covers. If two
  // bars in a lane reach the same blank, the one that's listed first in the row gets it.
  run_over_blanks: Bool = false,
}

// A cell that's shown.
pub data Cell {
  number: Int,
  // Where to draw it, from 0, once the hidden columns have closed up.
  column: Int,
  // The items that cover this cell but aren't drawn in it, in the order that they wanted lanes.
  // There are none, or at least two, and then the grid's last lane is free here for their count.
  hidden: List<Int> = [],
  // How many of those are pinned.
  hidden_pins: Int = 0,
}

// An unbroken part of an item's bar, in one row. Counts can break a bar that's in the last lane, so
// an item may have several segments in a row, all in that lane.
pub data Segment {
  item: Int,
  // From 0 at the top.
  lane: Int,
  // The cells at its two ends. Each is shown, or may be blank if the grid has run_over_blanks.
  first: Int,
  last: Int,
  // Where to draw it: from this column, across this many columns.
  column: Int,
  width: Int,
  // Whether the item goes on past that end: in another row, under a count, on a hidden day or
  // outside the grid.
  continues_before: Bool,
  continues_after: Bool,
}

pub data Row {
  // The cells that are shown, in order.
  cells: List<Cell>,
  // The bars that are visible, in the order that they wanted lanes, which isn't by lane or column.
  // One item's segments go from left to right.
  segments: List<Segment>,
  // Whether the pinned items chose lanes before the others, because one would have been hidden.
  pins_first: Bool = false,
}

pub data Layout {
  // How many columns a full row has, once the hidden ones are left out.
  column_count: Int,
  rows: List<Row>,
}

pub type Problem =
  | negative_cell_count
  | no_cells_per_row
  | no_lanes
  | no_such_column(Int)
  | ends_before_start(item: Int)

Problem is Shown {
  fn text(self) -> Text {
    match self {
      :negative_cell_count => "cell_count can't be negative"
      :no_cells_per_row => "cells_per_row has to be at least 1"
      :no_lanes => "lanes has to be at least 1, so that a count has somewhere to go"
      :no_such_column(column) => "hidden column {column} isn't from 0 to cells_per_row - 1"
      :ends_before_start(item) => "item {item} has its last cell before its first"
    }
  }
}

// Cuts the items at the ends of rows, and gives the lanes above the last to the longest first. The
// rest of a row's items share its last lane: where just one of them covers a cell it's drawn there,
// and where several do, the cell lists them all as hidden. A row that would hide a pinned item that
// way gives its pinned items the first choice of lanes.
pub fn lay_out(items: [Item], grid: Grid) -> Layout fails Problem {
  claim terminates
  claim succeeds == (grid.is_valid() and every item in items { item.first <= item.last })
  claim if fails problem { problem.is_true_of(items, grid) }

  // The rows hold each cell that isn't a hidden day, once and in order.
  claim if succeeds {
    result.rows.size == grid.cell_count.ceil_div(grid.cells_per_row)
  }

  claim if succeeds {
    every row_number, row in result.rows { are_cells_of(row.cells, grid, row_number) }
  }

  claim if succeeds {
    every row in result.rows { row.keeps_the_rules(items, grid.lanes) }
  }

  claim if succeeds {
    every row_number, row in result.rows { row.has_right_ends(items, grid, row_number) }
  }

  // column_count is how many columns aren't hidden, and nothing is drawn outside them.
  claim if succeeds { result.column_count == grid.column_of(grid.cells_per_row) }
  claim if succeeds {
    every row in result.rows { row.fits_in(result.column_count) }
  }

  check_grid(grid)
  if items.find_where(item => item.last < item.first) is some(index) {
    fail :ends_before_start(index)
  }

  hidden_days = HiddenDays {
    columns: Set.of(grid.hidden_columns),
    cells: Set.of(grid.hidden_cells),
  }

  var rows = List<Row>()
  for row_number, queue in queues_by_row(items, grid) {
    invariant rows.size == row_number and every i, done in rows { done.is_finished(items, grid, i) }

    var row = settle_row(items, queue, grid, hidden_days, row_number)
    proof settled_row_is_finished(row, items, grid, row_number)
    if grid.run_over_blanks { row.run_over_blanks(items, grid, hidden_days, row_number) }
    rows.push(row)
  }

  proof rows_fit(rows, items, grid)
  Layout { column_count: column_count(grid, hidden_days), rows }
}

fn check_grid(grid: Grid) fails Problem {
  claim succeeds == grid.is_valid()
  claim if fails problem { problem.is_true_of([], grid) }

  if grid.cell_count < 0 { fail :negative_cell_count }
  if grid.cells_per_row < 1 { fail :no_cells_per_row }
  if grid.lanes < 1 { fail :no_lanes }

  // Ignoring such a column would show Saturday to a caller who numbered the weekend 6 and 7.
  for column in grid.hidden_columns {
    if not (0 <= column < grid.cells_per_row) { fail :no_such_column(column) }
  }
}
