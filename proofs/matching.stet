// Says when two rows differ only in how far their bars run on, and shows which rules can't tell
// them apart. The proofs about blanks, ends and uniqueness all rest on this.

part of weekbars

// Whether the two bars differ at most in how far they run on over blanks.
spec fn Segment.matches(self, other: Segment, cells: [Cell]) -> Bool {
  @item == other.item
    and @lane == other.lane
    and every cell in cells { @is_over(cell) == other.is_over(cell) }
}

// Whether the rows differ at most in how far their bars run on over blanks.
spec fn Row.matches(self, other: Row) -> Bool {
  @cells == other.cells
    and @pins_first == other.pins_first
    and @segments.size == other.segments.size
    and every i, bar in @segments { bar.matches(other.segments[i], @cells) }
}

proof fn items_still_appear_once(row: Row, short: Row, items: [Item]) {
  require row.matches(short) and each_item_appears_once(short, items)

  claim each_item_appears_once(row, items)
}

proof fn lanes_are_still_fair(row: Row, short: Row, items: [Item], lane_count: Int) {
  require row.matches(short) and bars_are_as_high_as_they_can_be(short, items)
  require hidden_items_had_no_room(short, items, lane_count)
  require only_pins_hide_pins(short, items, lane_count)

  claim bars_are_as_high_as_they_can_be(row, items)
  claim hidden_items_had_no_room(row, items, lane_count)
  claim only_pins_hide_pins(row, items, lane_count)
}

proof fn lists_are_still_in_order(row: Row, short: Row, items: [Item], lane_count: Int) {
  require row.matches(short) and bars_keep_to_one_lane(short, items, lane_count)
  require bars_are_apart(short, lane_count) and bars_are_apart(row, lane_count)
  require lists_are_in_order(short, items)

  claim lists_are_in_order(row, items)
}

proof fn bars_are_still_whole(row: Row, short: Row, items: [Item], lane_count: Int) {
  require row.matches(short) and bars_keep_to_one_lane(short, items, lane_count)
  require upper_bars_are_whole(short, items, lane_count)
  require bars_are_as_long_as_they_can_be(short, items)

  claim bars_keep_to_one_lane(row, items, lane_count)
  claim upper_bars_are_whole(row, items, lane_count)
  claim bars_are_as_long_as_they_can_be(row, items)
}

proof fn counts_are_still_right(row: Row, short: Row, items: [Item], lane_count: Int) {
  require row.matches(short) and hidden_pins_are_counted(short, items)
  require counts_have_room(short, lane_count) and counts_are_real(short, items, lane_count)
  require pins_go_first_where_needed(short, items, lane_count)

  claim counts_have_room(row, lane_count) and counts_are_real(row, items, lane_count)
  claim hidden_pins_are_counted(row, items) and pins_go_first_where_needed(row, items, lane_count)
}

// Only the rules about overlaps and marks can tell how far a bar runs on.
proof fn matching_row_keeps_the_rules(row: Row, short: Row, items: [Item], lane_count: Int) {
  require row.matches(short) and short.keeps_the_rules(items, lane_count)
  require bars_are_apart(row, lane_count) and marks_are_right(row, items)

  claim row.keeps_the_rules(items, lane_count)

  bars_are_still_whole(row, short, items, lane_count)
  counts_are_still_right(row, short, items, lane_count)
  items_still_appear_once(row, short, items)
  cells_add_up(row, items, lane_count)
  lanes_are_still_fair(row, short, items, lane_count)
  lists_are_still_in_order(row, short, items, lane_count)
}
