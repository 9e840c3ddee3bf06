// Runs bars on over the blank cells at their ends, once lanes and counts are settled.

part of weekbars

fn run_on(edit rows: [Row], items: [Item], grid: Grid) {
  // The cells that have a place are those that would be shown if none were blank.
  filled = Grid { ..grid, hidden_cells: [] }
  hidden = HiddenDays { columns: Set.of(grid.hidden_columns), cells: Set() }
  for at, edit row in rows {
    row.segments = lengthened(row.segments, items, row.cells, shown_cells(filled, hidden, at))
  }
}

// `placed` has the row's cell in each column, whether it's shown or blank. Items that only meet on
// hidden days can share a lane, so two bars may reach the same blank. The earlier bar gets it.
fn lengthened(bars: [Segment], items: [Item], cells: [Cell], placed: [Cell]) -> List<Segment> {
  // The cell that an end has run on to, by its lane and the shown cell that it ran on from.
  var firsts = Map<(Int, Int), Int>(), lasts = Map<(Int, Int), Int>()
  var longer = List<Segment>()
  longer.reserve(bars.size)
  for bar in bars {
    left = shown_before(bar.first, cells)
    right = shown_after(bar.last, cells)
    left_limit = lasts.get((bar.lane, left)) else left
    right_limit = firsts.get((bar.lane, right)) else right
    long = stretched(bar, left_limit, right_limit, items, placed)
    if long.first < bar.first { firsts[(bar.lane, bar.first)] = long.first }
    if long.last > bar.last { lasts[(bar.lane, bar.last)] = long.last }
    longer.push(long)
  }

  longer
}

// The nearest shown cell before this one, or a number that's before any grid.
fn shown_before(number: Int, cells: [Cell]) -> Int {
  at = cells.partition_point(cell => cell.number < number)
  if at > 0 { cells[at - 1].number } else { -1 }
}

// The nearest shown cell after this one, or a number that's after any grid.
fn shown_after(number: Int, cells: [Cell]) -> Int {
  at = cells.partition_point(cell => cell.number <= number)
  if at < cells.size { cells[at].number } else { Int.max_value() }
}

// Draws the bar over all its item's cells that are between the limits, which aren't included.
fn stretched(bar: Segment, left: Int, right: Int, items: [Item], placed: [Cell]) -> Segment {
  item = items[bar.item]
  first = max(item.first, left + 1)
  last = min(item.last, right - 1)
  span = Span {
    start: placed.partition_point(cell => cell.number < first),
    end: placed.partition_point(cell => cell.number <= last),
  }

  segment_of(items, bar.item, bar.lane, span, placed)
}
