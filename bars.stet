// Turns a row's pieces into segments and hidden items, once their lanes have been given out.

part of weekbars

// How a row's lanes are shared out. Piece i is drawn whole in the lane plan.assigned[i]. The pieces
// that have none share the last lane, which goes to a count at each position that's crowded.
data Plan { assigned: List<Int?>, crowded: List<Bool>, last_lane: Int }

// A piece that got a lane is drawn whole. Any other is drawn in the last lane, around its counts.
fn segments_of(items: [Item], pieces: Pieces, plan: Plan, cells: [Cell]) -> List<Segment> {
  proved require pieces.match_items(items, cells) and plan.fits(pieces, cells.size)
  proved require are_in_order(cells)

  claim are_drawn(result, items, pieces, plan, cells, pieces.spans.size)

  var segments = List<Segment>()
  for piece, span in pieces.spans {
    invariant are_drawn(segments, items, pieces, plan, cells, piece)

    index = pieces.owners[piece]
    spec before = segments
    if plan.assigned[piece] is some(lane) {
      segments.push(segment_of(items, index, lane, span, cells))
      continue
    }

    // In a busy row, most pieces are wholly hidden. Skipping those saves looking up their items.
    parts = lanes.clear_parts(span, plan.crowded)
    if parts.is_empty() { continue }
    for done, clear in parts {
      invariant adds_bars(before, segments, parts[..done], index, plan.last_lane, items, cells)

      segments.push(segment_of(items, index, plan.last_lane, clear, cells))
    }
  }

  segments
}

fn segment_of(items: [Item], index: Int, lane: Int, span: Span, cells: [Cell]) -> Segment {
  proved require 0 <= index < items.size and span.end <= cells.size and are_in_order(cells)

  claim result.item == index and result.lane == lane and result.is_drawn_over(span, items, cells)

  first = cells[span.start]
  last = cells[span.end - 1]
  Segment {
    item: index,
    lane,
    first: first.number,
    last: last.number,
    column: first.column,
    width: last.column - first.column + 1,
    continues_before: items[index].first < first.number,
    continues_after: items[index].last > last.number,
  }
}

// Adds the owner of each piece that got no lane to the crowded cells that the piece covers.
fn list_hidden(pieces: Pieces, plan: Plan, edit cells: [Cell]) {
  proved require plan.fits(pieces, cells.size)
  proved require every cell in cells { cell.hides_nothing() }

  claim are_same_cells(cells, old cells)
  claim every position, cell in cells {
    cell.hidden == owners_hidden_at(pieces, plan, position, plan.assigned.size)
      and cell.hidden_pins == pins_hidden_at(pieces, plan, position, plan.assigned.size)
  }

  for piece, span in pieces.spans {
    // Each piece adds at most one pin to a cell, so the sum can't overflow. The claims above imply
    // that, but a caller's `claim never panics` is only proved if it's stated.
    invariant every cell in cells { cell.hidden_pins <= piece }

    if plan.assigned[piece] is not none { continue }
    owner = pieces.owners[piece]
    pinned = pieces.pinned[piece]
    for position in span.start..span.end {
      // Only the cells before this position can have counted this piece.
      invariant every other, cell in cells { cell.hidden_pins <= piece + Int(other < position) }

      if not plan.crowded[position] { continue }
      cells[position].hidden.push(owner)
      if pinned { cells[position].hidden_pins += 1 }
    }
  }
}
