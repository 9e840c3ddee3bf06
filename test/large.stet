// Lays out a million items in a built program, and checks that every cell's totals are right.
// It checks the order of the lists too, since its proof takes std's sort on trust.
import random
import weekbars { Grid, Item, Segment }

data WrongTotal { cell: Int }
data WrongPinCount { cell: Int }
data Overlap { lane: Int, cell: Int }
data OutOfOrder { earlier: Int, later: Int }

// Of two items, the one with the greater precedence is listed first.
fn precedence(items: [Item], index: Int, pins_first: Bool) -> (Bool, Int, Int, Int, Int) {
  item = items[index]
  (pins_first and item.pinned, item.last - item.first, item.priority, -item.first, -index)
}

fn check_order(items: [Item], indexes: [Int], pins_first: Bool) {
  for i in 1..indexes.size {
    earlier = indexes[i - 1]
    later = indexes[i]
    if precedence(items, earlier, pins_first) <= precedence(items, later, pins_first) {
      fail OutOfOrder { earlier, later }
    }
  }
}

// An item can only come up again straight away, in the same lane and further to the right.
fn check_segment_order(items: [Item], bars: [Segment], pins_first: Bool) {
  for i in 1..bars.size {
    earlier = bars[i - 1]
    later = bars[i]
    is_next_part =
      earlier.item == later.item and earlier.lane == later.lane and earlier.last < later.first
    if not is_next_part { check_order(items, [earlier.item, later.item], pins_first) }
  }
}

fn check_apart(bars: [Segment]) {
  sorted = bars.sorted_by(bar => (bar.lane, bar.first))
  for i in 1..sorted.size {
    left = sorted[i - 1]
    right = sorted[i]
    if left.lane == right.lane and right.first <= left.last {
      fail Overlap { lane: right.lane, cell: right.first }
    }
  }
}

fn check(name: Str, item_count: Int, longest: Int, grid: Grid, pins_in_ten: Int = 0) {
  var rng = random.new(1), items = List<Item>(), unaccounted = List.filled(grid.cell_count, 0)
  for index in 0..item_count {
    first = rng.below(grid.cell_count)
    last = first + rng.below(longest)
    items.push(Item { first, last, priority: rng.below(3), pinned: index % 10 < pins_in_ten })
    for cell in first..min(last + 1, grid.cell_count) { unaccounted[cell] += 1 }
  }

  started = Clock.monotonic()
  layout = weekbars.lay_out(items, grid)
  Console.print("{name}: {Clock.monotonic() - started}")

  for row in layout.rows {
    for cell in row.cells {
      check_order(items, cell.hidden, row.pins_first)
      if cell.hidden_pins != cell.hidden.count(index => items[index].pinned) {
        fail WrongPinCount { cell: cell.number }
      }

      unaccounted[cell.number] -= cell.hidden.size
    }

    check_segment_order(items, row.segments, row.pins_first)
    check_apart(row.segments)
    for bar in row.segments {
      for cell in bar.first..=bar.last { unaccounted[cell] -= 1 }
    }
  }

  // A blank has no count, so it has no total to match.
  for cell in grid.hidden_cells { unaccounted[cell] = 0 }
  if unaccounted.find_where(count => count != 0) is some(cell) { fail WrongTotal { cell } }
}

fn main() {
  month = Grid { cell_count: 42, lanes: 4 }
  check("a million items in a month", 1_000_000, 9, month)
  check("a million items in a century", 1_000_000, 9, Grid { cell_count: 36_525, lanes: 4 })
  check("one wide row", 100_000, 100, Grid {
    cell_count: 100_000,
    cells_per_row: 100_000,
    lanes: 50,
  })

  check("many broken bars", 20_000, 100, Grid {
    cell_count: 1_000_000,
    cells_per_row: 1_000_000,
    lanes: 1,
  })

  check("no limit on lanes", 1_000_000, 9, Grid { cell_count: 42, lanes: Int.max_value() })
  check("a month with a tenth pinned", 1_000_000, 9, month, pins_in_ten: 1)
  check("a month with all pinned", 1_000_000, 9, month, pins_in_ten: 10)

  // These bars would fill a few more lanes than there are, so pins go first.
  very_wide = Grid { cell_count: 20_000, cells_per_row: 20_000, lanes: 17_000 }
  check("a very wide row with a tenth pinned", 50_000, 13_600, very_wide, pins_in_ten: 1)

  holidays = Grid { ..month, hidden_cells: [0, 1, 11, 17, 18, 27, 28, 38], run_over_blanks: true }
  check("a month whose bars run on", 1_000_000, 9, holidays)
  check("the same with no limit on lanes", 1_000_000, 9, Grid {
    ..holidays,
    lanes: Int.max_value(),
  })

  check("a very wide row that's half blank", 50_000, 13_600, Grid {
    ..very_wide,
    hidden_cells: List.filled_by(20_000, cell => cell).filter(cell => cell % 2_000 < 1_000),
    run_over_blanks: true,
  })
}
