// Holds lay_out to the work that README.md says it takes, on calendars of many shapes.
// A test measures CPU time in steps, so a slow or busy machine makes no difference.
import random
import tasks
import weekbars { Grid, Item, Layout, lay_out }
import ./notation { item }

// What a caller can expect to pay for: each item and cell, each cell that an item covers, and in
// each row, each different stretch of cells times the lanes that the row could fill.
fn allowance(items: [Item], grid: Grid) -> Duration {
  var entries = items.size + grid.hidden_cells.size + grid.cell_count, covered = 0, tries = 0
  for row_number in 0..grid.cell_count.ceil_div(grid.cells_per_row) {
    start = row_number * grid.cells_per_row
    end = min(start + grid.cells_per_row, grid.cell_count)
    stretches = items
      .filter(item => item.first < end and item.last >= start)
      .map(item => (max(item.first, start), min(item.last + 1, end)))
    entries += stretches.size
    covered += stretches.sum(((from, to)) => to - from)
    tries += Set.of(stretches).size * min(grid.lanes, stretches.size)
  }

  1ms + 1us * (entries + (covered + tries) / 32)
}

// Fails the test if the layout takes more than this much work.
fn lay_out_within(work: Duration, items: [Item], grid: Grid) -> Layout {
  tasks.isolated(tasks.Limits { cpu: :total(work) }, () => lay_out(items, grid))
}

// Copies of `kinds` items, with priorities that shuffle the order in which they choose.
fn calendar(edit rng: random.Rng, grid: Grid, count: Int, kinds: Int, length: Int) -> List<Item> {
  firsts = List.filled_by(kinds, _ => rng.below(grid.cell_count + length - 1) - length + 1)
  List.filled_by(count, _ => {
    first = firsts[rng.below(kinds)]
    Item { first, last: first + length - 1, priority: rng.below(count) }
  })
}

test "work keeps within its allowance, whatever the calendar's shape" (seed: u32) {
  // Each is (cells_per_row, cell_count, count, kinds, length).
  shapes = [
    (7, 42, 5_000, 5_000, 1),           // A busy month of appointments,
    (7, 42, 5_000, 5_000, 9),           // and of trips.
    (7, 700, 2_000, 2_000, 9),          // Many rows.
    (1, 2, 5_000, 2, 1),                // Two tall piles.
    (10_000, 10_000, 5_000, 2, 1),      // Tall piles in a row that's wide and nearly empty.
    (10_000, 10_000, 2_000, 2_000, 3),  // Many bars in each lane.
    (2_000, 2_000, 500, 500, 1_000),    // Long bars that nearly all differ and nearly all meet.
  ]

  var rng = random.new(seed)
  for (cells_per_row, cell_count, count, kinds, length) in shapes {
    grid = Grid {
      cell_count,
      cells_per_row,
      lanes: [1, 4, count / 10, Int.max_value()][rng.below(4)],
      hidden_cells: List.filled_by(rng.below(1 + cell_count / 4), _ => rng.below(cell_count)),
    }

    items = calendar(edit rng, grid, count, kinds, length)
    work = allowance(items, grid)
    expect lay_out_within(work, items, grid).column_count == cells_per_row
    asking = Grid { ..grid, run_over_blanks: true }
    expect lay_out_within(work, items, asking).column_count == cells_per_row

    // With pins, a row may be laid out twice.
    one_in = [1, 2, 10][rng.below(3)]
    pinned = items.map(item => Item { ..item, pinned: rng.below(one_in) == 0 })
    expect lay_out_within(work * 2, pinned, grid).column_count == cells_per_row
  }
}

test "a tall pile on one day gets its lanes quickly" {
  items = List.filled(30_000, item(3, 3))
  layout = lay_out_within(1s, items, Grid { cell_count: 7, lanes: Int.max_value() })
  expect layout.rows[0].segments.map(bar => bar.lane) == List.filled_by(items.size, lane => lane)
}

test "long bars in a wide row get their lanes quickly" {
  // Each starts before those that chose ahead of it, so it's a long way from its start to a clash.
  items = List.filled_by(1_000, i => item(10 * i, 10 * i + 9_999, priority: i))
  grid = Grid { cell_count: 20_000, cells_per_row: 20_000, lanes: Int.max_value() }
  expect lay_out_within(1s, items, grid).rows[0].segments.map(bar => (bar.item, bar.lane))
    == List.filled_by(items.size, lane => (items.size - 1 - lane, lane))
}

test "a pile of pins in the middle of long bars is found without walking along them" {
  bars = List.filled_by(500, i => Item { first: i, last: i + 1_499 })
  items = bars + List.filled(500, Item { first: 1_000, last: 1_000, pinned: true })
  grid = Grid { cell_count: 2_000, cells_per_row: 2_000, lanes: 501 }
  row = lay_out_within(allowance(items, grid) * 2, items, grid).rows[0]
  expect row.pins_first and row.cells[1_000].hidden == List.filled_by(500, index => index)
}

test "bars run on over a long stretch of blanks without walking along it" {
  items = List.filled(2_000, Item { first: 0, last: 3_000 })
    + List.filled(2_000, Item { first: 1_000, last: 3_999 })
  grid = Grid {
    cell_count: 4_000,
    cells_per_row: 4_000,
    lanes: Int.max_value(),
    hidden_cells: List.filled_by(3_998, i => i + 1),
    run_over_blanks: true,
  }

  bars = lay_out_within(10ms, items, grid).rows[0].segments
  expect bars.map(bar => bar.width) == List.filled(2_000, 3_001) + List.filled(2_000, 999)
}
