// Shows that a bar for each of a piece's parts draws all that shows of the piece.

part of weekbars

// Whether the only change is a new bar of this item, in this lane, for each of the parts.
spec fn adds_bars(
  before: [Segment],
  after: [Segment],
  parts: [Span],
  index: Int,
  lane: Int,
  items: [Item],
  cells: [Cell],
) -> Bool {
  after.size == before.size + parts.size
    and (every i, bar in before { after[i] == bar })
    and every i in before.size..after.size {
      after[i].item == index
        and after[i].lane == lane
        and after[i].spans(parts[i - before.size], items, cells)
    }
}

proof fn part_is_drawn(
  bar: Segment,
  span: Span,
  items: [Item],
  pieces: Pieces,
  plan: Plan,
  cells: [Cell],
  at: Int,
) {
  require pieces.match_items(items, cells) and plan.fits(pieces, cells.size) and are_in_order(cells)
  require 0 <= at < pieces.spans.size and bar.spans(span, items, cells)
  require bar.item == pieces.owners[at] and bar.lane == (plan.assigned[at] else plan.last_lane)
  require if plan.assigned[at] is none {
    span.is_clear_part_of(pieces.spans[at], plan.crowded)
  } else {
    span == pieces.spans[at]
  }

  claim draws(bar, at, items, pieces, plan, cells)
}

proof fn piece_is_drawn(
  before: [Segment],
  after: [Segment],
  parts: [Span],
  items: [Item],
  pieces: Pieces,
  plan: Plan,
  cells: [Cell],
  at: Int,
) {
  require pieces.match_items(items, cells) and plan.fits(pieces, cells.size) and are_in_order(cells)
  require 0 <= at < pieces.spans.size and are_drawn(before, items, pieces, plan, cells, at)

  spec span = pieces.spans[at]
  spec lane = plan.assigned[at] else plan.last_lane

  require adds_bars(before, after, parts, pieces.owners[at], lane, items, cells)
  require if plan.assigned[at] is none {
    lanes.are_clear_parts(parts, span, plan.crowded, span.end)
  } else {
    parts == [span]
  }

  claim are_drawn(after, items, pieces, plan, cells, at + 1)

  prove every i in before.size..after.size { draws(after[i], at, items, pieces, plan, cells) } by {
    part_is_drawn(after[i], parts[i - before.size], items, pieces, plan, cells, at)
  }

  prove every i, clear in parts {
    after[before.size + i].spans(clear, items, cells)
      and after[before.size + i].item == pieces.owners[at]
  }

  prove every bar in before {
    bar.item != pieces.owners[at] and goes_before(bar.item, pieces.owners[at], items)
  }

  prove are_in_turn(after, items, plan.last_lane)
}
