// Shows that a row's pieces match its items, in either order, and are fit to be given lanes.

part of weekbars

spec fn Pieces.have_leaders(self) -> Bool { @leaders > 0 }

// Whether the leaders are exactly the pinned pieces.
spec fn Pieces.lead_with_pins(self) -> Bool {
  0 <= @leaders <= @pinned.size and every piece, pinned in @pinned { pinned == (piece < @leaders) }
}

spec fn Pieces.fit(self, width: Int) -> Bool {
  @owners.size == @spans.size
    and @pinned.size == @spans.size
    and every span in @spans { span.end <= width }
}

spec fn Pieces.match_pins(self, items: [Item]) -> Bool {
  @pinned.size == @owners.size
    and every piece, owner in @owners { @pinned[piece] == is_pinned(owner, items) }
}

// Whether each piece spans exactly the cells that its owner covers, and has its owner's pin.
spec fn Pieces.match_items(self, items: [Item], cells: [Cell]) -> Bool {
  @fit(cells.size)
    and is_queue(@owners, items, @have_leaders())
    and @match_pins(items)
    and (@leaders == 0 or @lead_with_pins())
    and every piece, span in @spans {
      every position, cell in cells {
        span.holds(position) == items[@owners[piece]].covers(cell.number)
      }
    }
}

// Whether these are the usual pieces, with the pins as leaders, and each group in its usual order.
spec fn Pieces.have_pins_first_from(self, usual: Pieces) -> Bool {
  @lead_with_pins() and any order: List<Int> { @are_picked_from(usual, order) }
}

spec fn Pieces.are_picked_from(self, usual: Pieces, order: [Int]) -> Bool {
  order.size == @owners.size == @spans.size == @pinned.size
    and usual.owners.size == usual.spans.size == usual.pinned.size
    and (every piece in 0..usual.owners.size { order.has(piece) })
    and every i, piece in order {
      0 <= piece < usual.owners.size
        and @owners[i] == usual.owners[piece]
        and @spans[i] == usual.spans[piece]
        and @pinned[i] == usual.pinned[piece]
        and every j in 0..i { order[j] < piece or j < @leaders <= i }
    }
}

proof fn reordered_pieces_match(pieces: Pieces, usual: Pieces, items: [Item], cells: [Cell]) {
  require usual.match_items(items, cells) and has_all(usual.owners, items, cells)
  require usual.leaders == 0 and pieces.have_pins_first_from(usual)

  claim pieces.match_items(items, cells) and has_all(pieces.owners, items, cells)
}

// A piece that's inside another, and reaches neither of its ends, belongs to a shorter item. So it
// only goes before the other for being pinned.
proof fn longer_items_do_not_fit_inside(pieces: Pieces, items: [Item], cells: [Cell]) {
  require pieces.match_items(items, cells) and are_in_order(cells)

  claim lanes.only_leaders_lie_inside(pieces.spans, pieces.leaders)

  prove every piece, span in pieces.spans {
    items[pieces.owners[piece]].covers(cells[span.start].number)
      and items[pieces.owners[piece]].covers(cells[span.end - 1].number)
  }
}
