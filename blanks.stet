// Runs bars on over the blank cells at their ends, once lanes and counts are settled.

part of weekbars

fn run_on(edit rows: [Row], items: [Item], grid: Grid) {
  // The cells that have a place are those that would be shown if none were blank.
  filled = Grid { ..grid, hidden_cells: [] }
  hidden = HiddenDays { columns: Set.of(grid.hidden_columns), cells: Set() }
  for at, edit row in rows {
    row.segments = lengthened(row.segments, items, row.cells, shown_cells(filled, hidden, at))
  }
}

// `placed` has the row's cell in each column, whether it's shown or blank. Items that only meet on
// hidden days can share a lane, so two bars may reach the same blank. The earlier bar gets it.
fn lengthened(bars: [Segment], items: [Item], cells: [Cell], placed: [Cell]) -> List<Segment> {
  // How many blanks have been taken on each side of a shown cell, by lane and that cell's column.
  var taken_before = Map<(Int, Int), Int>(), taken_after = Map<(Int, Int), Int>()
  var longer = List<Segment>()
  longer.reserve(bars.size)
  for bar in bars {
    (left, right) = shown_neighbors(bar, cells, placed.size)
    room = Span {
      start: left + 1 + (taken_after.get((bar.lane, left)) else 0),
      end: right - (taken_before.get((bar.lane, right)) else 0),
    }

    span = covered_part(room, items[bar.item], placed)
    longer.push(segment_of(items, bar.item, bar.lane, span, placed))

    end = bar.column + bar.width
    if span.start < bar.column {
      taken_before[(bar.lane, bar.column)] = bar.column - span.start
    }

    if span.end > end { taken_after[(bar.lane, end - 1)] = span.end - end }
  }

  longer
}

// The columns of the nearest shown cells on either side of the bar. Where there's none, it's the
// column that's just outside the row.
fn shown_neighbors(bar: Segment, cells: [Cell], width: Size) -> (Int, Int) {
  before = cells.partition_point(cell => cell.column < bar.column)
  after = cells.partition_point(cell => cell.column < bar.column + bar.width)
  left = if before > 0 { cells[before - 1].column } else { -1 }
  right = if after < cells.size { cells[after].column } else { width }
  (left, right)
}

// Those of the room's columns whose cells the item covers.
fn covered_part(room: Span, item: Item, placed: [Cell]) -> Span {
  Span {
    start: max(room.start, placed.partition_point(cell => cell.number < item.first)),
    end: min(room.end, placed.partition_point(cell => cell.number <= item.last)),
  }
}
