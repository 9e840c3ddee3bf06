// Compares the package with a slow model that follows NOTES.md's rules one item at a time, and
// shares no code with it.
import random
import weekbars { Cell, Grid, Item, Layout, Row, Segment, lay_out }

fn covers(item: Item, number: Int) -> Bool { item.first <= number <= item.last }

// The longest item has 2^64 cells.
fn length(item: Item) -> i128 { i128(item.last) - item.first + 1 }

// It settles every tie itself, since the package relies on std's sort to be stable.
fn goes_before(items: [Item], index: Int, other: Int, pins_first: Bool) -> Bool {
  a = items[index]
  b = items[other]
  if pins_first and a.pinned != b.pinned { return a.pinned }
  if length(a) != length(b) { return length(a) > length(b) }
  if a.priority != b.priority { return a.priority > b.priority }
  if a.first != b.first { return a.first < b.first }
  index < other
}

fn is_over(bar: Segment, cell: Cell) -> Bool { bar.first <= cell.number <= bar.last }

fn covering(items: [Item], indexes: [Int], cell: Cell) -> List<Int> {
  indexes.filter(index => covers(items[index], cell.number))
}

fn bar_over(items: [Item], index: Int, lane: Int, first: Cell, last: Cell) -> Segment {
  Segment {
    item: index,
    lane,
    first: first.number,
    last: last.number,
    column: first.column,
    width: last.column + 1 - first.column,
    continues_before: covers(items[index], first.number - 1),
    continues_after: covers(items[index], last.number + 1),
  }
}

fn row_in_order(items: [Item], take cells: List<Cell>, lanes: Int, pins_first: Bool) -> Row {
  var order = List.filled_by(items.size, index => index)
  order.sort_with((a, b) => goes_before(items, a, b, pins_first))

  // Stack whole bars in the lanes above the last.
  var bars = List<Segment>(), others = List<Int>()
  for index in order {
    own = cells.filter(cell => covers(items[index], cell.number))
    first = own.first() else continue
    var lane = 0
    while bars.any(bar => bar.lane == lane and own.any(cell => is_over(bar, cell))) { lane += 1 }
    if lane < lanes - 1 {
      bars.push(bar_over(items, index, lane, first, own[own.size - 1]))
    } else {
      others.push(index)
    }
  }

  // Settle the last lane for each cell, and join the neighbors that draw the same item.
  for run in cells.chunks_by(cell => covering(items, others, cell)) {
    if covering(items, others, run[0]) is [index] {
      bars.push(bar_over(items, index, lanes - 1, run[0], run[run.size - 1]))
    }
  }

  for edit cell in cells {
    here = covering(items, others, cell)
    if here.size >= 2 { cell.hidden = here }
    cell.hidden_pins = cell.hidden.count(index => items[index].pinned)
  }

  bars.sort_with((a, b) => {
    if a.item == b.item {
      a.first < b.first
    } else {
      goes_before(items, a.item, b.item, pins_first)
    }
  })

  Row { cells, segments: bars, pins_first }
}

fn model_row(items: [Item], cells: List<Cell>, lanes: Int) -> Row {
  usual = row_in_order(items, cells, lanes, pins_first: false)
  hides_a_pin = usual.cells.any(cell => cell.hidden.any(index => items[index].pinned))
  row_in_order(items, cells, lanes, pins_first: hides_a_pin)
}

// Grows each bar in turn, a cell at a time, over its item's blanks that are free in its lane.
fn run_on(edit bars: [Segment], items: [Item], cells: [Cell], blanks: [Cell]) {
  for i in 0..bars.size {
    bar = bars[i]
    free = blanks.filter(cell => {
      covers(items[bar.item], cell.number)
        and not bars.any(other => other.lane == bar.lane and is_over(other, cell))
    })

    own = cells.filter(cell => is_over(bar, cell))
    var first = own[0], last = own[own.size - 1]
    while free.first_where(cell => cell.column == first.column - 1) is some(next) { first = next }
    while free.first_where(cell => cell.column == last.column + 1) is some(next) { last = next }
    bars[i] = bar_over(items, bar.item, bar.lane, first, last)
  }
}

fn model(items: [Item], grid: Grid) -> Layout {
  places = List.filled_by(grid.cells_per_row, place => place)
  columns = places.filter(place => not grid.hidden_columns.has(place))
  var rows = List<List<Cell>>()
  for number in 0..grid.cell_count {
    if number % grid.cells_per_row == 0 { rows.push([]) }
    if columns.find(number % grid.cells_per_row) is some(column) {
      rows[rows.size - 1].push(Cell { number, column })
    }
  }

  Layout {
    column_count: columns.size,
    rows: rows.map(placed => {
      cells = placed.filter(cell => not grid.hidden_cells.has(cell.number))
      blanks = placed.filter(cell => grid.hidden_cells.has(cell.number))
      var row = model_row(items, cells, grid.lanes)
      if grid.run_over_blanks { run_on(edit row.segments, items, cells, blanks) }
      row
    }),
  }
}

// Most items are short, as in a real calendar, and some hang over the grid's ends.
fn random_item(edit rng: random.Rng, cell_count: Int) -> Item {
  first = rng.below(cell_count + 6) - 3
  extra = rng.below(if rng.below(4) == 0 { 15 } else { 3 })
  Item { first, last: first + extra, priority: rng.below(3) - 1 }
}

fn random_grid(edit rng: random.Rng) -> Grid {
  cells_per_row = 1 + rng.below(10)
  Grid {
    cell_count: rng.below(43),
    cells_per_row,
    lanes: 1 + rng.below(5),
    hidden_columns: List.filled_by(rng.below(3), _ => rng.below(cells_per_row)),
    hidden_cells: List.filled_by(rng.below(6), _ => rng.below(45) - 1),
  }
}

test "random calendars agree with the model" (seed: u32) {
  var rng = random.new(seed)
  for _ in 0..10 {
    grid = random_grid(edit rng)
    items = List.filled_by(rng.below(50), _ => random_item(edit rng, grid.cell_count))
    expect lay_out(items, grid) == model(items, grid)
  }
}

// A number that's at or beside a place where a narrower type would wrap, or a float would round.
// There are few of them, so that lengths and priorities often tie or differ by one.
fn extreme(edit rng: random.Rng) -> Int {
  landmarks = [0, 1 << 31, 1 << 32, 1 << 53, 1 << 62, Int.max_value() - 1]
  number = landmarks[rng.below(landmarks.size)] + (rng.below(3) - 1)
  if rng.below(2) == 0 { number } else { -1 - number }
}

// Each end is either in the grid or extreme, so most of these items show.
fn extreme_item(edit rng: random.Rng, cell_count: Int) -> Item {
  near = random_item(edit rng, cell_count)
  a = if rng.below(2) == 0 { near.first } else { extreme(edit rng) }
  b = if rng.below(2) == 0 { near.last } else { extreme(edit rng) }
  Item { first: min(a, b), last: max(a, b), priority: extreme(edit rng) }
}

test "extreme cells and priorities agree with the model" (seed: u32) {
  var rng = random.new(seed)
  for _ in 0..5 {
    var grid = random_grid(edit rng)
    grid.hidden_cells.push(extreme(edit rng))
    if rng.below(3) == 0 { grid.lanes = Int.max_value() }
    items = List.filled_by(rng.below(30), _ => extreme_item(edit rng, grid.cell_count))
    expect lay_out(items, grid) == model(items, grid)
  }
}

// An item that's now and then extreme, and may be pinned.
fn mixed_item(edit rng: random.Rng, cell_count: Int, pin_one_in: Int) -> Item {
  item = if rng.below(20) == 0 {
    extreme_item(edit rng, cell_count)
  } else {
    random_item(edit rng, cell_count)
  }

  Item { ..item, pinned: rng.below(pin_one_in) == 0 }
}

test "calendars with a few, many or all items pinned agree with the model" (seed: u32) {
  var rng = random.new(seed)
  for pin_one_in in [20, 10, 5, 3, 2, 1] {
    var grid = random_grid(edit rng)
    if rng.below(3) == 0 { grid.cells_per_row *= 4 }
    items = List.filled_by(rng.below(40), _ => mixed_item(edit rng, grid.cell_count, pin_one_in))
    expect lay_out(items, grid) == model(items, grid)
  }
}

test "with lanes to spare, calendars agree with the model and hide nothing" (seed: u32) {
  var rng = random.new(seed)
  for lanes in [50, 1 << 32, Int.max_value()] {
    grid = Grid { ..random_grid(edit rng), lanes }
    items = List.filled_by(rng.below(50), _ => random_item(edit rng, grid.cell_count))
    layout = lay_out(items, grid)
    expect layout == model(items, grid)
    expect layout.rows.all(row => row.cells.all(cell => cell.hidden.is_empty()))
  }
}

// Tries every list of three items that lie inside the grid, with each of these values of `pinned`.
fn expect_every_three_to_agree(grid: Grid, pins: [Bool]) {
  var choices = List<Item>()
  for first in 0..grid.cell_count {
    for last in first..grid.cell_count {
      choices += pins.map(pinned => Item { first, last, pinned })
    }
  }

  for a in choices {
    for b in choices {
      for c in choices { expect lay_out([a, b, c], grid) == model([a, b, c], grid) }
    }
  }
}

test "every three items over a small grid agree with the model" {
  grid = Grid { cell_count: 5, cells_per_row: 4, lanes: each(1..4), hidden_cells: [each(-1..5)] }
  expect_every_three_to_agree(grid, pins: [false])
}

test "every three items in a short row, pinned or not, agree with the model" {
  grid = Grid { cell_count: 4, lanes: each(1..3), hidden_cells: [each(-1..4)] }
  expect_every_three_to_agree(grid, pins: [false, true])
}

// These checks don't use the model, which could share a misreading with the code.
fn expect_only_longer(row: Row, plain: Row) {
  expect row.cells == plain.cells and row.pins_first == plain.pins_first
  expect row.segments.size == plain.segments.size
  for i, bar in row.segments {
    short = plain.segments[i]
    expect bar.item == short.item and bar.lane == short.lane
    expect bar.first <= short.first and short.last <= bar.last
    for other in row.segments[..i] {
      expect other.lane != bar.lane or other.last < bar.first or bar.last < other.first
    }
  }
}

test "bars that run on agree with the model, only grow and never overlap" (seed: u32) {
  var rng = random.new(seed)
  for blank_count in [2, 5, 10, 20, 40, 80] {
    var grid = random_grid(edit rng)
    if rng.below(3) == 0 { grid.cells_per_row *= 4 }
    if rng.below(5) == 0 { grid.lanes = Int.max_value() }
    grid.hidden_cells = List.filled_by(blank_count, _ => rng.below(45) - 1) + [extreme(edit rng)]
    items = List.filled_by(rng.below(30), _ => mixed_item(edit rng, grid.cell_count, pin_one_in: 5))
    asking = Grid { ..grid, run_over_blanks: true }
    layout = lay_out(items, asking)
    expect layout == model(items, asking)
    for i, plain in lay_out(items, grid).rows { expect_only_longer(layout.rows[i], plain) }
  }
}

test "every three items agree with the model when bars run on, whichever cells are blank" {
  var grid = Grid { cell_count: 4, lanes: each(1..4), run_over_blanks: true }
  for number in 0..4 {
    if each(false, true) { grid.hidden_cells.push(number) }
  }

  expect_every_three_to_agree(grid, pins: [false])
}
