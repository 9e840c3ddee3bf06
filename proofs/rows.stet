// Shows that a row keeps each rule, given what the steps that made it claim.

part of weekbars

spec fn is_made_from(row: Row, items: [Item], pieces: Pieces, assigned: [Int?]) -> Bool {
  are_in_order(row.cells)
    and assigned.size == pieces.spans.size
    and pieces.match_items(items, row.cells)
    and has_all(pieces.owners, items, row.cells)
    and are_drawn(row.segments, items, pieces, assigned, row.cells, assigned.size)
    and every place, cell in row.cells {
      cell.hidden == hidden_at(pieces, assigned, place, assigned.size)
    }
}

proof fn row_keeps_the_rules(
  row: Row,
  items: [Item],
  pieces: Pieces,
  assigned: [Int?],
  lane_count: Int,
) {
  require is_made_from(row, items, pieces, assigned)
    and lanes.are_fair(pieces.spans, assigned, lane_count)

  claim row.keeps_the_rules(items, lane_count)

  prove counts_have_room(row, lane_count)
  prove every place, cell in row.cells {
    every index, item in items {
      row.segments.count(bar => bar.item == index and bar.is_over(cell))
          + cell.hidden.count_of(index)
        == Int(item.covers(cell.number))
    }
  } by {
    item_appears_once(row, items, pieces, assigned, place, index)
  }

  cells_add_up(row, items)
  prove every place, cell in row.cells { is_queue(cell.hidden, items) } by {
    hidden_keep_their_order(pieces, assigned, items, place, assigned.size)
  }

  prove bars_are_as_high_as_they_can_be(row, items)
  prove every at in 0..assigned.size {
    if assigned[at] is none { had_no_room(pieces.owners[at], row, items, lane_count) }
  } by {
    piece_had_no_room(row, items, pieces, assigned, lane_count, at)
  }
}

proof fn hidden_keep_their_order(
  pieces: Pieces,
  assigned: [Int?],
  items: [Item],
  place: Int,
  n: Int,
) {
  require is_queue(pieces.owners, items)

  claim is_queue(hidden_at(pieces, assigned, place, n), items)

  if n > 0 {
    hidden_keep_their_order(pieces, assigned, items, place, n - 1)
  }
}

proof fn piece_had_no_room(
  row: Row,
  items: [Item],
  pieces: Pieces,
  assigned: [Int?],
  lane_count: Int,
  at: Int,
) {
  require is_made_from(row, items, pieces, assigned)
    and lanes.are_fair(pieces.spans, assigned, lane_count)
  require 0 <= at < assigned.size and assigned[at] is none

  claim had_no_room(pieces.owners[at], row, items, lane_count)

  spec spans = pieces.spans

  // In each lane but the last, it meets an earlier span, which starts under it or covers its start.
  prove every lane in 0..lane_count - 1 { is_kept_from(lane, pieces.owners[at], row, items) } by {
    prove every earlier in 0..at {
      if assigned[earlier] is some(held) and held == lane and spans[at].meets(spans[earlier]) {
        is_kept_from(lane, pieces.owners[at], row, items)
      }
    } by {
      spec place = max(spans[at].start, spans[earlier].start)
      prove items[pieces.owners[at]].covers(row.cells[place].number)
    }
  }

  prove every rival in 0..assigned.size {
    if rival != at and assigned[rival] is none and spans[at].meets(spans[rival]) {
      is_crowded_out(pieces.owners[at], row)
    }
  } by {
    spec place = max(spans[at].start, spans[rival].start)
    prove hides(pieces, assigned, at, place) and hides(pieces, assigned, rival, place)
  }
}
