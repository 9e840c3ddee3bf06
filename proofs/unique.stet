// Shows that two rows which keep the rules have the same order, then the same upper lanes, then the
// same counts, and then bars over the same shown cells.

part of weekbars

spec fn has_lane(row: Row, index: Int, lane: Int) -> Bool {
  any bar in row.segments { bar.item == index and bar.lane == lane }
}

spec fn are_both_right(a: Row, b: Row, items: [Item], lane_count: Int) -> Bool {
  lane_count >= 1
    and are_same_cells(a.cells, b.cells)
    and are_in_order(a.cells)
    and a.pins_first == b.pins_first
    and a.follows_its_order(items, lane_count)
    and b.follows_its_order(items, lane_count)
}

proof fn is_shown_or_hidden(row: Row, items: [Item], index: Int, position: Int) {
  require each_item_appears_once(row, items)
  require 0 <= index < items.size and 0 <= position < row.cells.size
  require items[index].covers(row.cells[position].number)

  spec cell = row.cells[position]

  claim cell.hidden.has(index)
    or any bar in row.segments { bar.item == index and bar.is_over(cell) }
}

proof fn shares_no_lane(row: Row, items: [Item], lane_count: Int, index: Int, lane: Int) {
  require upper_bars_are_whole(row, items, lane_count) and bars_are_apart(row, lane_count)
  require has_lane(row, index, lane) and lane < lane_count - 1

  claim not is_kept_from(lane, index, row, items)
}

proof fn is_kept_from_both(a: Row, b: Row, items: [Item], lane_count: Int, index: Int, lane: Int) {
  require are_same_cells(a.cells, b.cells)
    and a.pins_first == b.pins_first
    and lane < lane_count - 1
  require upper_bars_are_whole(a, items, lane_count) and upper_bars_are_whole(b, items, lane_count)
  require every bar in a.segments {
    if bar.lane == lane and chooses_before(bar.item, index, items, a.pins_first) {
      has_lane(b, bar.item, lane)
    }
  }

  claim if is_kept_from(lane, index, a, items) { is_kept_from(lane, index, b, items) }
}

// An item that has a lane above the last in one row has it in the other. This goes by induction on
// the lane, and then on the item's turn.
proof fn upper_lanes_agree(a: Row, b: Row, items: [Item], lane_count: Int, index: Int, lane: Int) {
  require are_both_right(a, b, items, lane_count)
  require 0 <= index < items.size and 0 <= lane < lane_count - 1 and has_lane(a, index, lane)

  decreases (lane, turn(index, items, a.pins_first))

  claim has_lane(b, index, lane)

  prove every bar in b.segments {
    if bar.lane < lane
        or (bar.lane == lane and chooses_before(bar.item, index, items, a.pins_first)) {
      has_lane(a, bar.item, bar.lane)
    }
  } by {
    earlier_turn(bar.item, index, items, a.pins_first)
    upper_lanes_agree(b, a, items, lane_count, bar.item, bar.lane)
  }

  shares_no_lane(a, items, lane_count, index, lane)
  is_kept_from_both(b, a, items, lane_count, index, lane)
  prove every position, cell in b.cells {
    if items[index].covers(cell.number) { has_lane(b, index, lane) }
  } by {
    is_shown_or_hidden(b, items, index, position)
  }
}

// How many items go before this one.
spec fn turn(index: Int, items: [Item], pins_first: Bool) -> Int {
  range_list(0, items.size).count(other => chooses_before(other, index, items, pins_first))
}

proof fn earlier_turn(other: Int, index: Int, items: [Item], pins_first: Bool) {
  claim if chooses_before(other, index, items, pins_first) {
    turn(other, items, pins_first) < turn(index, items, pins_first)
  }
}

// Whether each item that has a lane above the last in row a has it in row b.
spec fn passes_on_upper_lanes(a: Row, b: Row, lane_count: Int) -> Bool {
  every bar in a.segments {
    if bar.lane < lane_count - 1 { has_lane(b, bar.item, bar.lane) }
  }
}

proof fn all_upper_lanes_agree(a: Row, b: Row, items: [Item], lane_count: Int) {
  require are_both_right(a, b, items, lane_count)

  claim every bar in a.segments {
    if bar.lane < lane_count - 1 { has_lane(b, bar.item, bar.lane) }
  } by {
    upper_lanes_agree(a, b, items, lane_count, bar.item, bar.lane)
  }
}

// If row b drew the item there, it would have no count, and so would draw the item's rival there
// too.
proof fn is_hidden_in_both(
  a: Row,
  b: Row,
  items: [Item],
  lane_count: Int,
  position: Int,
  index: Int,
) {
  require are_both_right(a, b, items, lane_count) and passes_on_upper_lanes(b, a, lane_count)
  require 0 <= position < a.cells.size and a.cells[position].hidden.has(index)

  claim b.cells[position].hidden.has(index)

  spec hidden = a.cells[position].hidden
  spec cell = b.cells[position]

  prove every other in hidden {
    cell.hidden.has(other) or any bar in b.segments {
      bar.item == other and bar.is_over(cell) and bar.lane == lane_count - 1
    }
  } by {
    is_shown_or_hidden(b, items, other, position)
  }

  prove hidden.size >= 2 and hidden[0] != hidden[1]
  prove cell.hidden.has(hidden[0]) or cell.hidden.has(hidden[1])
}

// Whether each item that a cell hides in row a is hidden there in row b.
spec fn passes_on_counts(a: Row, b: Row) -> Bool {
  a.cells.size == b.cells.size and every position, cell in a.cells {
    every index in cell.hidden { b.cells[position].hidden.has(index) }
  }
}

proof fn counts_agree(a: Row, b: Row, items: [Item], lane_count: Int) {
  require are_both_right(a, b, items, lane_count) and passes_on_upper_lanes(b, a, lane_count)

  claim passes_on_counts(a, b)

  prove every position, cell in a.cells {
    every index in cell.hidden { b.cells[position].hidden.has(index) }
  } by {
    is_hidden_in_both(a, b, items, lane_count, position, index)
  }
}

// A bar that's as long as it can be reaches as far as any bar of its item that it shares a cell
// with.
proof fn reaches_as_far(bar: Segment, other: Segment, item: Item, cells: [Cell], position: Int) {
  require are_in_order(cells) and 0 <= position < cells.size
  require bar.is_over(cells[position]) and other.is_over(cells[position])
  require only_stops_for_counts(bar, item, cells) and follows_item(bar, item, cells)
  require every cell in cells {
    if other.is_over(cell) { item.covers(cell.number) and not cell.hidden.has(bar.item) }
  }

  claim every cell in cells {
    if other.is_over(cell) { bar.is_over(cell) }
  }
}

proof fn is_inside(
  a: Row,
  b: Row,
  items: [Item],
  lane_count: Int,
  bar: Segment,
  other: Segment,
  position: Int,
) {
  require are_both_right(a, b, items, lane_count) and passes_on_counts(b, a)
  require a.segments.has(bar) and b.segments.has(other) and bar.item == other.item
  require 0 <= position < a.cells.size
    and bar.is_over(a.cells[position])
    and other.is_over(a.cells[position])

  claim every cell in b.cells {
    if bar.is_over(cell) { other.is_over(cell) }
  }

  reaches_as_far(other, bar, items[bar.item], b.cells, position)
}

spec fn has_match(bars: [Segment], bar: Segment, cells: [Cell]) -> Bool {
  any other in bars { bar.matches(other, cells) }
}

proof fn bars_agree(a: Row, b: Row, items: [Item], lane_count: Int, bar: Segment) {
  require are_both_right(a, b, items, lane_count) and a.segments.has(bar)
  require passes_on_upper_lanes(a, b, lane_count) and passes_on_upper_lanes(b, a, lane_count)
  require passes_on_counts(a, b) and passes_on_counts(b, a)

  claim has_match(b.segments, bar, a.cells)

  prove every position, cell in a.cells {
    if bar.is_over(cell) { has_match(b.segments, bar, a.cells) }
  } by {
    is_shown_or_hidden(b, items, bar.item, position)
    prove every other in b.segments {
      if other.item == bar.item and other.is_over(cell) { bar.matches(other, a.cells) }
    } by {
      is_inside(a, b, items, lane_count, bar, other, position)
      is_inside(b, a, items, lane_count, other, bar, position)
    }
  }
}

// Whether the bar is listed before the other, going only by their items and their shown cells.
spec fn Segment.leads(self, other: Segment, row: Row, items: [Item]) -> Bool {
  if @item != other.item {
    return chooses_before(@item, other.item, items, row.pins_first)
  }

  every cell in row.cells {
    every later in row.cells {
      if @is_over(cell) and other.is_over(later) { cell.column < later.column }
    }
  }
}

spec fn are_listed_in_turn(bars: [Segment], row: Row, items: [Item]) -> Bool {
  every i, bar in bars {
    (any cell in row.cells { bar.is_over(cell) })
      and every j in 0..i { bars[j].leads(bar, row, items) }
  }
}

// Two lists that are in the same order, and have the same bars, have them at the same indexes.
proof fn bars_line_up(a: [Segment], b: [Segment], row: Row, items: [Item], n: Int) {
  require are_listed_in_turn(a, row, items) and are_listed_in_turn(b, row, items)
  require every bar in a { has_match(b, bar, row.cells) }
  require every bar in b { has_match(a, bar, row.cells) }
  require 0 <= n <= a.size

  claim n <= b.size and every i in 0..n { a[i].matches(b[i], row.cells) }

  if n == 0 { return }
  bars_line_up(a, b, row, items, n - 1)
  spec next = n - 1

  // If the next bars each matched a later one, each would be listed before the other.
  prove every k in n..b.size {
    every m in n..a.size {
      not (a[next].matches(b[k], row.cells) and b[next].matches(a[m], row.cells))
    }
  } by {
    prove a[next].leads(a[m], row, items) and b[next].leads(b[k], row, items)
  }
}

proof fn bars_are_listed_in_turn(row: Row, items: [Item], lane_count: Int) {
  require bars_keep_to_one_lane(row, items, lane_count) and bars_are_apart(row, lane_count)
  require lists_are_in_order(row, items)

  claim are_listed_in_turn(row.segments, row, items)
}

proof fn hidden_items_agree(a: Row, b: Row, items: [Item], lane_count: Int) {
  require are_both_right(a, b, items, lane_count)
  require passes_on_counts(a, b) and passes_on_counts(b, a)

  claim a.cells == b.cells

  prove every position in 0..a.cells.size {
    a.cells[position].hidden == b.cells[position].hidden
  } by {
    same_members_sorted(
      a.cells[position].hidden,
      b.cells[position].hidden,
      (x, y) => chooses_before(x, y, items, a.pins_first),
    )
  }
}

proof fn rows_agree(a: Row, b: Row, items: [Item], lane_count: Int) {
  require are_both_right(a, b, items, lane_count)

  claim a.matches(b)

  all_upper_lanes_agree(a, b, items, lane_count)
  all_upper_lanes_agree(b, a, items, lane_count)

  // Each row hides what the other does.
  counts_agree(a, b, items, lane_count)
  counts_agree(b, a, items, lane_count)
  hidden_items_agree(a, b, items, lane_count)
  prove every bar in a.segments { has_match(b.segments, bar, a.cells) } by {
    bars_agree(a, b, items, lane_count, bar)
  }

  // The same goes the other way round.
  prove every bar in b.segments { has_match(a.segments, bar, b.cells) } by {
    // The lemma holds with the rows swapped.
    bars_agree(b, a, items, lane_count, bar)
  }

  // Both lists are in the same order, so bars that match are at the same index.
  bars_are_listed_in_turn(a, items, lane_count)
  bars_are_listed_in_turn(b, items, lane_count)
  bars_line_up(a.segments, b.segments, a, items, a.segments.size)
}

// If pins didn't go first in row b, it would be the very row whose hidden pin sent them first in a.
proof fn orders_agree(a: Row, b: Row, items: [Item], lane_count: Int) {
  require lane_count >= 1 and are_same_cells(a.cells, b.cells) and are_in_order(b.cells)
  require pins_go_first_where_needed(a, items, lane_count) and b.keeps_the_rules(items, lane_count)

  claim if a.pins_first { b.pins_first }

  prove every usual: Row {
    if usual.is_usual_for(a.cells, items, lane_count) and not b.pins_first {
      not usual.hides_a_pin(items)
    }
  } by {
    rows_agree(b, usual, items, lane_count)
  }
}

proof fn cells_agree(a: [Cell], b: [Cell], grid: Grid, row_number: Int) {
  require grid.is_valid()
    and are_cells_of(a, grid, row_number)
    and are_cells_of(b, grid, row_number)

  claim are_same_cells(a, b)

  same_members_sorted(a.map(cell => cell.number), b.map(cell => cell.number), (x, y) => x < y)
}

proof fn only_ends_can_differ(a: Row, b: Row, items: [Item], grid: Grid, row_number: Int) {
  require grid.is_valid()
  require are_cells_of(a.cells, grid, row_number) and a.keeps_the_rules(items, grid.lanes)
  require are_cells_of(b.cells, grid, row_number) and b.keeps_the_rules(items, grid.lanes)

  claim a.matches(b)

  cells_agree(a.cells, b.cells, grid, row_number)
  orders_agree(a, b, items, grid.lanes)
  orders_agree(b, a, items, grid.lanes)
  rows_agree(a, b, items, grid.lanes)
}
