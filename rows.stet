// Lays out one row from its queue, and decides whether its pins go first.

part of weekbars

// Lays a row out in the usual order, and again with its pins first if that hides one of them.
fn settle_row(
  items: [Item],
  queue: [Int],
  grid: Grid,
  hidden_days: HiddenDays,
  row_number: Int,
) -> Row {
  proved require grid.is_valid()
    and 0 <= row_number < row_count(grid)
    and hidden_days.are_those_of(grid)
  proved require is_queue(queue, items, pins_first: false)
  proved require every index, item in items {
    if reaches(item, grid, row_number) { queue.has(index) }
  }

  claim result.is_settled(items, grid, row_number)

  cells = row_cells(grid, hidden_days, row_number)
  pieces = cut(items, queue, cells)
  usual = lay_out_row(items, pieces, cells, grid.lanes)
  if usual.cells.all(cell => cell.hidden_pins == 0) { return usual }

  reordered = pieces.with_pins_first()
  fresh_cells = row_cells(grid, hidden_days, row_number)
  proof reordered_pieces_match(reordered, pieces, items, fresh_cells)
  proof hidden_pin_is_a_leader(usual, reordered, items, fresh_cells, grid.lanes)
  redone = lay_out_row(items, reordered, fresh_cells, grid.lanes)
  proof redone_row_keeps_the_rules(redone, usual, items, grid.lanes)
  redone
}

fn lay_out_row(items: [Item], pieces: Pieces, take cells: List<Cell>, lane_count: Int) -> Row {
  proved require lane_count >= 1 and pieces.match_items(items, cells)
  proved require has_all(pieces.owners, items, cells)
  proved require are_in_order(cells), every cell in cells { cell.hides_nothing() }

  claim are_same_cells(result.cells, old cells)
  claim result.pins_first == pieces.have_leaders() and result.follows_its_order(items, lane_count)
  claim every bar in result.segments { bar.ends_on(result.cells) }

  proof longer_items_do_not_fit_inside(pieces, items, cells)
  last_lane = lane_count - 1
  assigned = lanes.assign(pieces.spans, pieces.leaders, cells.size, last_lane)
  crowded = lanes.find_crowded(pieces.spans, cells.size, assigned)
  plan = Plan { assigned, crowded, last_lane }
  segments = segments_of(items, pieces, plan, cells)
  list_hidden(pieces, plan, edit cells)
  row = Row { cells, segments, pins_first: pieces.leaders > 0 }
  proof row_follows_its_order(row, items, pieces, plan, lane_count)
  row
}
