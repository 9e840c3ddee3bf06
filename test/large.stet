// Lays out a million items in a built program, and checks that every cell's total is right.
import random
import weekbars { Grid, Item }

data WrongTotal { cell: Int }

fn check(name: Str, item_count: Int, longest: Int, grid: Grid) {
  var rng = random.new(1), items = List<Item>(), unaccounted = List.filled(grid.cell_count, 0)
  for _ in 0..item_count {
    first = rng.below(grid.cell_count)
    last = first + rng.below(longest)
    items.push(Item { first, last, priority: rng.below(3) })
    for cell in first..min(last + 1, grid.cell_count) { unaccounted[cell] += 1 }
  }

  started = Clock.monotonic()
  layout = weekbars.lay_out(items, grid)
  Console.print("{name}: {Clock.monotonic() - started}")

  for row in layout.rows {
    for cell in row.cells { unaccounted[cell.number] -= cell.hidden.size }
    for bar in row.segments {
      for cell in bar.first..=bar.last { unaccounted[cell] -= 1 }
    }
  }

  if unaccounted.find_where(count => count != 0) is some(cell) { fail WrongTotal { cell } }
}

fn main() {
  check("a million items in a month", 1_000_000, 9, Grid { cell_count: 42, lanes: 4 })
  check("a million items in a century", 1_000_000, 9, Grid { cell_count: 36_525, lanes: 4 })
  check("one wide row", 100_000, 100, Grid {
    cell_count: 100_000,
    cells_per_row: 100_000,
    lanes: 50,
  })

  check("no limit on lanes", 10_000, 9, Grid { cell_count: 42, lanes: Int.max_value() })
}
