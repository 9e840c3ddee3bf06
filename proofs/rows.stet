// Shows that a row keeps each rule, given what the steps that made it claim.

part of weekbars

// Whether this is the grid's row with this number, before any bar has run on.
spec fn Row.is_settled(self, items: [Item], grid: Grid, row_number: Int) -> Bool {
  are_cells_of(@cells, grid, row_number)
    and @keeps_the_rules(items, grid.lanes)
    and every bar in @segments { bar.ends_on(@cells) }
}

spec fn Row.is_finished(self, items: [Item], grid: Grid, row_number: Int) -> Bool {
  are_cells_of(@cells, grid, row_number)
    and @keeps_the_rules(items, grid.lanes)
    and @has_right_ends(items, grid, row_number)
}

proof fn settled_row_is_finished(row: Row, items: [Item], grid: Grid, row_number: Int) {
  require row.is_settled(items, grid, row_number)

  claim if not grid.run_over_blanks { row.is_finished(items, grid, row_number) }
}

spec fn is_made_from(row: Row, items: [Item], pieces: Pieces, plan: Plan) -> Bool {
  are_in_order(row.cells)
    and row.pins_first == pieces.have_leaders()
    and plan.fits(pieces, row.cells.size)
    and pieces.match_items(items, row.cells)
    and has_all(pieces.owners, items, row.cells)
    and are_drawn(row.segments, items, pieces, plan, row.cells, plan.assigned.size)
    and every position, cell in row.cells {
      cell.hidden == owners_hidden_at(pieces, plan, position, plan.assigned.size)
        and cell.hidden_pins == pins_hidden_at(pieces, plan, position, plan.assigned.size)
    }
}

spec fn Plan.is_fair(self, pieces: Pieces, lane_count: Int) -> Bool {
  @last_lane == lane_count - 1
    and @last_lane >= 0
    and lanes.are_fair(pieces.spans, @assigned, @last_lane)
    and every position, is_crowded in @crowded {
      is_crowded == lanes.is_crowded(pieces.spans, @assigned, position)
    }
}

proof fn row_follows_its_order(
  row: Row,
  items: [Item],
  pieces: Pieces,
  plan: Plan,
  lane_count: Int,
) {
  require is_made_from(row, items, pieces, plan) and plan.is_fair(pieces, lane_count)

  claim row.follows_its_order(items, lane_count)
  claim every bar in row.segments { bar.ends_on(row.cells) }

  prove upper_bars_are_whole(row, items, lane_count)

  bars_never_meet(row, items, pieces, plan, lane_count)
  counts_stand_for_rivals(row, items, pieces, plan, lane_count)
  prove every position, cell in row.cells {
    every index, item in items {
      row.segments.count(bar => bar.item == index and bar.is_over(cell))
          + cell.hidden.count_of(index)
        == Int(item.covers(cell.number))
    }
  } by {
    item_appears_once(row, items, pieces, plan, position, index)
  }

  cells_add_up(row, items, lane_count)
  prove every position, cell in row.cells {
    cell.hidden_pins == cell.hidden.count(index => is_pinned(index, items))
  } by {
    pins_add_up(pieces, plan, items, position, plan.assigned.size)
  }

  prove every position, cell in row.cells { is_queue(cell.hidden, items, row.pins_first) } by {
    hidden_keep_their_order(pieces, plan, items, position, plan.assigned.size)
  }

  lanes_are_taken_in_turn(row, items, pieces, plan, lane_count)
}

proof fn hidden_keep_their_order(pieces: Pieces, plan: Plan, items: [Item], position: Int, n: Int) {
  require is_queue(pieces.owners, items, pieces.have_leaders())

  claim is_queue(owners_hidden_at(pieces, plan, position, n), items, pieces.have_leaders())

  if n > 0 {
    hidden_keep_their_order(pieces, plan, items, position, n - 1)
  }
}

proof fn bars_never_meet(row: Row, items: [Item], pieces: Pieces, plan: Plan, lane_count: Int) {
  require is_made_from(row, items, pieces, plan) and plan.is_fair(pieces, lane_count)

  claim bars_are_apart(row, lane_count)

  // Of two bars that overlapped, one would be over the other's first cell.
  prove every i, bar in row.segments {
    every j in 0..i {
      every cell in row.cells {
        if bar.lane == row.segments[j].lane {
          not (bar.is_over(cell) and row.segments[j].is_over(cell))
        }
      }
    }
  }
}

proof fn counts_stand_for_rivals(
  row: Row,
  items: [Item],
  pieces: Pieces,
  plan: Plan,
  lane_count: Int,
) {
  require is_made_from(row, items, pieces, plan) and plan.is_fair(pieces, lane_count)

  claim counts_have_room(row, lane_count)
  claim counts_are_real(row, items, lane_count)

  prove every position, cell in row.cells {
    if cell.hidden.size > 0 { plan.crowded[position] }
  }
}

proof fn lanes_are_taken_in_turn(
  row: Row,
  items: [Item],
  pieces: Pieces,
  plan: Plan,
  lane_count: Int,
) {
  require is_made_from(row, items, pieces, plan) and plan.is_fair(pieces, lane_count)

  claim bars_are_as_high_as_they_can_be(row, items)
  claim hidden_items_had_no_room(row, items, lane_count)

  spec spans = pieces.spans

  // In each lane above its own, a piece meets an earlier one, which starts under it or covers its
  // start.
  prove every piece in 0..spans.size {
    every lane in 0..(plan.assigned[piece] else plan.last_lane) {
      is_kept_from(lane, pieces.owners[piece], row, items)
    }
  } by {
    prove every earlier in 0..piece {
      if plan.assigned[earlier] is some(held)
          and held == lane
          and spans[piece].meets(spans[earlier]) {
        is_kept_from(lane, pieces.owners[piece], row, items)
      }
    } by {
      spec position = max(spans[piece].start, spans[earlier].start)
      prove is_drawn_at(pieces, plan, earlier, position)
    }
  }
}
