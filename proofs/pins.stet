// Shows that a row which needs its pins first keeps the rules, and that pins make no difference to
// any other row.

part of weekbars

proof fn hidden_pin_is_a_leader(
  usual: Row,
  pieces: Pieces,
  items: [Item],
  cells: [Cell],
  lane_count: Int,
) {
  require are_same_cells(usual.cells, cells) and counts_are_real(usual, items, lane_count)
  require usual.hides_a_pin(items) and has_all(pieces.owners, items, cells)
  require pieces.match_pins(items) and pieces.lead_with_pins()

  claim pieces.have_leaders()
}

proof fn redone_row_keeps_the_rules(row: Row, usual: Row, items: [Item], lane_count: Int) {
  require row.pins_first and row.follows_its_order(items, lane_count)
  require usual.is_usual_for(row.cells, items, lane_count) and usual.hides_a_pin(items)

  claim row.keeps_the_rules(items, lane_count)

  prove only_pins_hide_pins(row, items, lane_count)
}

spec fn differ_only_in_pins(a: [Item], b: [Item]) -> Bool {
  a.size == b.size and every index in 0..a.size {
    a[index].first == b[index].first
      and a[index].last == b[index].last
      and a[index].priority == b[index].priority
  }
}

proof fn pins_in_view_change_nothing(row: Row, a: [Item], b: [Item], lane_count: Int) {
  require differ_only_in_pins(a, b) and row.keeps_the_rules(a, lane_count)
  require not row.pins_first and not row.hides_a_pin(b)

  claim row.keeps_the_rules(b, lane_count)

  cells_add_up(row, b, lane_count)
}

proof fn pins_move_no_ends(row: Row, a: [Item], b: [Item], grid: Grid, row_number: Int) {
  require differ_only_in_pins(a, b) and row.has_right_ends(a, grid, row_number)

  claim row.has_right_ends(b, grid, row_number)
}
