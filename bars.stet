// Cuts items at the ends of rows, and turns the pieces into segments and hidden items.

part of weekbars

// The parts of items that are in one row, in the order that they want lanes. The item with index
// owners[i] covers the row's cells at the positions spans[i]. pinned[i] repeats its pin, since it's
// slow to look up in a busy month.
data Pieces {
  owners: List<Int>,
  spans: List<Span>,
  pinned: List<Bool>,
  // How many pins have been sent to the front. Pins go first in a row if it has any such leaders.
  leaders: Int = 0,
}

// How a row's lanes are shared out. Piece i is drawn whole in the lane plan.assigned[i]. The pieces
// that have none share the last lane, which goes to a count at each position that's crowded.
data Plan { assigned: List<Int?>, crowded: List<Bool>, last_lane: Int }

// Items want lanes in the order of this key. The length is the whole item's, so a long bar keeps
// its place in a row that holds only its last day. The length and the priority are reversed in a
// way that fits 64 bits, whatever Ints the item has.
fn rank(item: Item) -> (u64, Int, Int) {
  proved require item.first <= item.last

  (u64.max_value() - u64(i128(item.last) - item.first), -1 - item.priority, item.first)
}

// The indexes of all the items, in the order that they want lanes.
fn ranked(items: [Item]) -> List<Int> {
  proved require every item in items { item.first <= item.last }

  claim is_queue(result, items, pins_first: false)
  claim every index in 0..items.size { result.has(index) }

  // A rank is smaller than an item, so the sort misses the cache less often.
  ranks = items.map(rank)
  List.filled_by(items.size, index => index).sorted_by(index => ranks[index])
}

// For each row, the indexes of the items that reach into it, in the order that they want lanes.
fn queues_by_row(items: [Item], grid: Grid) -> List<List<Int>> {
  proved require grid.is_valid(), every item in items { item.first <= item.last }

  claim result.size == row_count(grid)
  claim every queue in result { is_queue(queue, items, pins_first: false) }
  claim every row, queue in result {
    every index, item in items {
      if reaches(item, grid, row) { queue.has(index) }
    }
  }

  order = ranked(items)
  var queues = List.filled(grid.cell_count.ceil_div(grid.cells_per_row), List<Int>())
  for at, index in order {
    invariant every row, queue in queues {
      queue == order[..at].filter(each => reaches(items[each], grid, row))
    }

    first = max(items[index].first, 0)
    last = min(items[index].last, grid.cell_count - 1)
    if first > last { continue }
    for row in first / grid.cells_per_row..last / grid.cells_per_row + 1 { queues[row].push(index) }
  }

  queues
}

// Lays a row out in the usual order, and again with its pins first if that hides one of them.
fn settle_row(items: [Item], queue: [Int], grid: Grid, hidden: HiddenDays, row: Int) -> Row {
  proved require grid.is_valid() and 0 <= row < row_count(grid) and hidden.are_those_of(grid)
  proved require is_queue(queue, items, pins_first: false)
  proved require every index, item in items {
    if reaches(item, grid, row) { queue.has(index) }
  }

  claim result.is_settled(items, grid, row)

  cells = row_cells(grid, hidden, row)
  pieces = cut(items, queue, cells)
  usual = lay_out_row(items, pieces, cells, grid.lanes)
  if usual.cells.all(cell => cell.hidden_pins == 0) { return usual }

  reordered = pieces.with_pins_first()
  fresh_cells = row_cells(grid, hidden, row)
  proof reordered_pieces_match(reordered, pieces, items, fresh_cells)
  proof hidden_pin_is_a_leader(usual, reordered, items, fresh_cells, grid.lanes)
  redone = lay_out_row(items, reordered, fresh_cells, grid.lanes)
  proof redone_row_keeps_the_rules(redone, usual, items, grid.lanes)
  redone
}

// Moves the pinned pieces to the front, and otherwise keeps their order.
fn Pieces.with_pins_first(self) -> Pieces {
  proved require @owners.size == @spans.size == @pinned.size

  claim result.have_pins_first_from(self)

  all = List.filled_by(@owners.size, piece => piece)
  pins = all.filter(piece => @pinned[piece])
  order = pins + all.filter(piece => not @pinned[piece])
  moved = Pieces {
    owners: order.map(piece => @owners[piece]),
    spans: order.map(piece => @spans[piece]),
    pinned: order.map(piece => @pinned[piece]),
    leaders: pins.size,
  }

  prove moved.are_picked_from(self, order)
  moved
}

fn lay_out_row(items: [Item], pieces: Pieces, take cells: List<Cell>, lane_count: Int) -> Row {
  proved require lane_count >= 1 and pieces.match_items(items, cells)
  proved require has_all(pieces.owners, items, cells)
  proved require are_in_order(cells), every cell in cells { cell.hides_nothing() }

  claim are_same_cells(result.cells, old cells)
  claim result.pins_first == pieces.have_leaders() and result.follows_its_order(items, lane_count)
  claim every bar in result.segments { bar.ends_on(result.cells) }

  proof longer_items_do_not_fit_inside(pieces, items, cells)
  last_lane = lane_count - 1
  assigned = lanes.assign(pieces.spans, pieces.leaders, cells.size, last_lane)
  crowded = lanes.find_crowded(pieces.spans, cells.size, assigned)
  plan = Plan { assigned, crowded, last_lane }
  segments = segments_of(items, pieces, plan, cells)
  list_hidden(pieces, plan, edit cells)
  row = Row { cells, segments, pins_first: pieces.leaders > 0 }
  proof row_follows_its_order(row, items, pieces, plan, lane_count)
  row
}

// An item that's only on hidden days in this row has no piece, and so takes no lane.
fn cut(items: [Item], queue: [Int], cells: [Cell]) -> Pieces {
  proved require is_queue(queue, items, pins_first: false)
    and has_all(queue, items, cells)
    and are_in_order(cells)

  claim result.match_items(items, cells) and has_all(result.owners, items, cells)
  claim result.leaders == 0

  var pieces = Pieces { owners: [], spans: [], pinned: [] }
  pieces.owners.reserve(queue.size)
  pieces.spans.reserve(queue.size)
  pieces.pinned.reserve(queue.size)
  for at, index in queue {
    // The pieces so far span just what their owners cover.
    invariant pieces.match_items(items, cells)
    invariant every owner in pieces.owners { queue[..at].has(owner) }
    invariant every done in queue[..at] {
      every cell in cells {
        if items[done].covers(cell.number) { pieces.owners.has(done) }
      }
    }

    span = span_of(items[index].first, items[index].last, cells) else continue
    pieces.owners.push(index)
    pieces.spans.push(span)
    pieces.pinned.push(items[index].pinned)
  }

  pieces
}

// A piece that got a lane is drawn whole. Any other is drawn in the last lane, around its counts.
fn segments_of(items: [Item], pieces: Pieces, plan: Plan, cells: [Cell]) -> List<Segment> {
  proved require pieces.match_items(items, cells) and plan.fits(pieces, cells.size)
  proved require are_in_order(cells)

  claim are_drawn(result, items, pieces, plan, cells, pieces.spans.size)

  var segments = List<Segment>()
  for at, span in pieces.spans {
    invariant are_drawn(segments, items, pieces, plan, cells, at)

    index = pieces.owners[at]
    spec before = segments
    if plan.assigned[at] is some(lane) {
      segments.push(segment_of(items, index, lane, span, cells))
      continue
    }

    // In a busy row, most pieces are wholly hidden. Skipping those saves looking up their items.
    parts = lanes.clear_parts(span, plan.crowded)
    if parts.is_empty() { continue }
    for done, clear in parts {
      invariant adds_bars(before, segments, parts[..done], index, plan.last_lane, items, cells)

      segments.push(segment_of(items, index, plan.last_lane, clear, cells))
    }
  }

  segments
}

fn segment_of(items: [Item], index: Int, lane: Int, span: Span, cells: [Cell]) -> Segment {
  proved require 0 <= index < items.size and span.end <= cells.size and are_in_order(cells)

  claim result.item == index and result.lane == lane and result.spans(span, items, cells)

  first = cells[span.start]
  last = cells[span.end - 1]
  Segment {
    item: index,
    lane,
    first: first.number,
    last: last.number,
    column: first.column,
    width: last.column - first.column + 1,
    continues_before: items[index].first < first.number,
    continues_after: items[index].last > last.number,
  }
}

// Adds the owner of each piece that got no lane to the crowded cells that the piece covers.
fn list_hidden(pieces: Pieces, plan: Plan, edit cells: [Cell]) {
  proved require plan.fits(pieces, cells.size)
  proved require every cell in cells { cell.hides_nothing() }

  claim are_same_cells(cells, old cells)
  claim every place, cell in cells {
    cell.hidden == hidden_at(pieces, plan, place, plan.assigned.size)
      and cell.hidden_pins == pins_hidden_at(pieces, plan, place, plan.assigned.size)
  }

  for at, span in pieces.spans {
    // Each piece adds at most one pin to a cell, so the sum can't overflow. The claims above imply
    // that, but a caller's `claim never panics` is only proved if it's stated.
    invariant every cell in cells { cell.hidden_pins <= at }

    if plan.assigned[at] is not none { continue }
    owner = pieces.owners[at]
    pinned = pieces.pinned[at]
    for place in span.start..span.end {
      // Only the cells before this place can have counted this piece.
      invariant every i, cell in cells { cell.hidden_pins <= at + Int(i < place) }

      if not plan.crowded[place] { continue }
      cells[place].hidden.push(owner)
      if pinned { cells[place].hidden_pins += 1 }
    }
  }
}

// The positions in cells of those that are numbered from first to last, or none if there are none.
fn span_of(first: Int, last: Int, cells: [Cell]) -> Span? {
  proved require are_in_order(cells)

  claim if result is some(span) { span.end <= cells.size }
  claim every place, cell in cells {
    (first <= cell.number <= last) == (result is some(span) and span.holds(place))
  }

  start = cells.partition_point(cell => cell.number < first)
  end = cells.partition_point(cell => cell.number <= last)
  if start < end { Span { start, end } } else { none }
}
