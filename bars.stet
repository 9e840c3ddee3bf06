// Cuts items at the ends of rows, and turns the pieces into segments and hidden items.

part of weekbars

// Items want lanes in the order of this key. The length is the whole item's, so a long bar keeps
// its place in a row that holds only its last day. It's an i128 since first and last are any Ints.
fn rank(item: Item) -> (i128, i128, Int) {
  (i128(item.first) - item.last, -i128(item.priority), item.first)
}

// For each row, the indexes of the items that reach into it, in the order that they want lanes.
fn queues_by_row(items: [Item], grid: Grid) -> List<List<Int>> {
  var queues = List.filled(row_count(grid), List<Int>())
  for index in List.filled_by(items.size, index => index).sorted_by(index => rank(items[index])) {
    first = max(items[index].first, 0)
    last = min(items[index].last, grid.cell_count - 1)
    if first > last { continue }
    for row in first / grid.cells_per_row..last / grid.cells_per_row + 1 { queues[row].push(index) }
  }

  queues
}

fn lay_out_row(items: [Item], queue: [Int], take cells: List<Cell>, lane_count: Int) -> Row {
  claim are_same_cells(result.cells, old cells)

  // An item that's only on hidden days in this row has no span, and so takes no lane.
  var owners = List<Int>(), spans = List<Span>()
  for index in queue {
    if span_of(items[index], cells) is some(span) {
      owners.push(index)
      spans.push(span)
    }
  }

  var segments = List<Segment>()
  for at, assigned in lanes.assign(spans, cells.size, lane_count) {
    invariant are_same_cells(cells, old cells)

    index = owners[at]
    span = spans[at]
    if assigned is some(lane) {
      segments.push(segment(items[index], index, lane, cells[span.start], cells[span.end - 1]))
    } else {
      for edit cell in cells[span.start..span.end] { cell.hidden.push(index) }
    }
  }

  Row { cells, segments }
}

// The positions in cells of those that the item covers, or none if it covers none of them.
fn span_of(item: Item, cells: [Cell]) -> Span? {
  start = cells.partition_point(cell => cell.number < item.first)
  end = cells.partition_point(cell => cell.number <= item.last)
  if start < end { Span { start, end } } else { none }
}

fn segment(item: Item, index: Int, lane: Int, first: Cell, last: Cell) -> Segment {
  Segment {
    item: index,
    lane,
    first: first.number,
    last: last.number,
    column: first.column,
    width: last.column - first.column + 1,
    continues_before: item.first < first.number,
    continues_after: item.last > last.number,
  }
}

// Whether two lists of cells differ only in what they hide.
spec fn are_same_cells(a: [Cell], b: [Cell]) -> Bool {
  a.size == b.size and every at in 0..a.size {
    a[at].number == b[at].number and a[at].column == b[at].column
  }
}
