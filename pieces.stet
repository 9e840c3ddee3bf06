// Cuts a row's queue of items into pieces, and moves the pinned pieces to the front if asked.

part of weekbars

// The parts of items that are in one row, in the order that they want lanes. The item with index
// owners[i] covers the row's cells at the positions spans[i]. pinned[i] repeats its pin, since it's
// slow to look up in a busy month.
data Pieces {
  owners: List<Int>,
  spans: List<Span>,
  pinned: List<Bool>,
  // How many pins have been sent to the front. Pins go first in a row if it has any such leaders.
  leaders: Int = 0,
}

// An item that's only on hidden days in this row has no piece, and so takes no lane.
fn cut(items: [Item], queue: [Int], cells: [Cell]) -> Pieces {
  proved require is_queue(queue, items, pins_first: false)
    and has_all(queue, items, cells)
    and are_in_order(cells)

  claim result.match_items(items, cells) and has_all(result.owners, items, cells)
  claim result.leaders == 0

  var pieces = Pieces { owners: [], spans: [], pinned: [] }
  pieces.owners.reserve(queue.size)
  pieces.spans.reserve(queue.size)
  pieces.pinned.reserve(queue.size)
  for turn, index in queue {
    // The pieces so far span just what their owners cover.
    invariant pieces.match_items(items, cells)
    invariant every owner in pieces.owners { queue[..turn].has(owner) }
    invariant every done in queue[..turn] {
      every cell in cells {
        if items[done].covers(cell.number) { pieces.owners.has(done) }
      }
    }

    span = span_of(items[index].first, items[index].last, cells) else continue
    pieces.owners.push(index)
    pieces.spans.push(span)
    pieces.pinned.push(items[index].pinned)
  }

  pieces
}

// The positions in cells of those that are numbered from first to last, or none if there are none.
fn span_of(first: Int, last: Int, cells: [Cell]) -> Span? {
  proved require are_in_order(cells)

  claim if result is some(span) { span.end <= cells.size }
  claim every position, cell in cells {
    (first <= cell.number <= last) == (result is some(span) and span.holds(position))
  }

  start = cells.partition_point(cell => cell.number < first)
  end = cells.partition_point(cell => cell.number <= last)
  if start < end { Span { start, end } } else { none }
}

// Moves the pinned pieces to the front, and otherwise keeps their order.
fn Pieces.with_pins_first(self) -> Pieces {
  proved require @owners.size == @spans.size == @pinned.size

  claim result.have_pins_first_from(self)

  all = List.filled_by(@owners.size, piece => piece)
  pins = all.filter(piece => @pinned[piece])
  order = pins + all.filter(piece => not @pinned[piece])
  moved = Pieces {
    owners: order.map(piece => @owners[piece]),
    spans: order.map(piece => @spans[piece]),
    pinned: order.map(piece => @pinned[piece]),
    leaders: pins.size,
  }

  prove moved.are_picked_from(self, order)
  moved
}
