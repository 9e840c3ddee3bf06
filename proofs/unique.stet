// Shows that two rows which keep the rules have the same lanes, and so are the same.

part of weekbars

spec fn has_lane(row: Row, index: Int, lane: Int) -> Bool {
  any bar in row.segments { bar.item == index and bar.lane == lane }
}

spec fn are_both_right(a: Row, b: Row, items: [Item], lane_count: Int) -> Bool {
  lane_count >= 1
    and are_same_cells(a.cells, b.cells)
    and are_in_order(a.cells)
    and a.keeps_the_rules(items, lane_count)
    and b.keeps_the_rules(items, lane_count)
}

proof fn is_shown_or_hidden(row: Row, items: [Item], index: Int, place: Int) {
  require each_item_appears_once(row, items)
  require 0 <= index < items.size and 0 <= place < row.cells.size
  require items[index].covers(row.cells[place].number)

  spec cell = row.cells[place]

  claim cell.hidden.has(index)
    or any bar in row.segments { bar.item == index and bar.is_over(cell) }
}

proof fn shares_no_lane(row: Row, items: [Item], lane_count: Int, index: Int, lane: Int) {
  require upper_bars_are_whole(row, items, lane_count) and bars_are_apart(row, lane_count)
  require has_lane(row, index, lane) and lane < lane_count - 1

  claim not is_kept_from(lane, index, row, items)
}

proof fn is_kept_from_both(a: Row, b: Row, items: [Item], lane_count: Int, index: Int, lane: Int) {
  require are_same_cells(a.cells, b.cells) and lane < lane_count - 1
  require upper_bars_are_whole(a, items, lane_count) and upper_bars_are_whole(b, items, lane_count)
  require every bar in a.segments {
    if bar.lane == lane and goes_before(bar.item, index, items) { has_lane(b, bar.item, lane) }
  }

  claim if is_kept_from(lane, index, a, items) { is_kept_from(lane, index, b, items) }
}

// An item that has a lane above the last in one row has it in the other. This goes by induction on
// the lane, and then on the item's turn.
proof fn upper_lanes_agree(a: Row, b: Row, items: [Item], lane_count: Int, index: Int, lane: Int) {
  require are_both_right(a, b, items, lane_count)
  require 0 <= index < items.size and 0 <= lane < lane_count - 1 and has_lane(a, index, lane)

  decreases (lane, turn(index, items))

  claim has_lane(b, index, lane)

  prove every bar in b.segments {
    if bar.lane < lane or (bar.lane == lane and goes_before(bar.item, index, items)) {
      has_lane(a, bar.item, bar.lane)
    }
  } by {
    earlier_turn(bar.item, index, items)
    upper_lanes_agree(b, a, items, lane_count, bar.item, bar.lane)
  }

  shares_no_lane(a, items, lane_count, index, lane)
  is_kept_from_both(b, a, items, lane_count, index, lane)
  prove every place, cell in b.cells {
    if items[index].covers(cell.number) { has_lane(b, index, lane) }
  } by {
    is_shown_or_hidden(b, items, index, place)
  }
}

// How many items go before this one.
spec fn turn(index: Int, items: [Item]) -> Int {
  range_list(0, items.size).count(other => goes_before(other, index, items))
}

proof fn earlier_turn(other: Int, index: Int, items: [Item]) {
  claim if goes_before(other, index, items) { turn(other, items) < turn(index, items) }
}

// An item that has the last lane in one row has no rival for it in the other.
proof fn bar_is_not_hidden(a: Row, b: Row, items: [Item], lane_count: Int, index: Int) {
  require are_both_right(a, b, items, lane_count) and has_lane(a, index, lane_count - 1)
  require every bar in a.segments {
    if bar.lane < lane_count - 1 { has_lane(b, bar.item, bar.lane) }
  }

  claim every cell in b.cells { not cell.hidden.has(index) }

  prove every place, cell in b.cells {
    if cell.hidden.has(index) {
      every other in cell.hidden { other == index }
    }
  } by {
    prove a.cells[place].hidden.size == 0
    prove every other in cell.hidden { other == index } by {
      is_shown_or_hidden(a, items, other, place)
      prove has_lane(a, other, lane_count - 1)
    }
  }
}

proof fn lanes_agree(a: Row, b: Row, items: [Item], lane_count: Int) {
  require are_both_right(a, b, items, lane_count)

  claim every bar in a.segments { has_lane(b, bar.item, bar.lane) }

  prove every bar in a.segments {
    if bar.lane < lane_count - 1 { has_lane(b, bar.item, bar.lane) }
  } by {
    upper_lanes_agree(a, b, items, lane_count, bar.item, bar.lane)
  }

  prove every bar in b.segments {
    if bar.lane < lane_count - 1 { has_lane(a, bar.item, bar.lane) }
  } by {
    upper_lanes_agree(b, a, items, lane_count, bar.item, bar.lane)
  }

  prove every bar in a.segments {
    if bar.lane == lane_count - 1 { has_lane(b, bar.item, bar.lane) }
  } by {
    bar_is_not_hidden(a, b, items, lane_count, bar.item)
    prove every place, cell in b.cells {
      if items[bar.item].covers(cell.number) { has_lane(b, bar.item, bar.lane) }
    } by {
      is_shown_or_hidden(b, items, bar.item, place)
    }
  }
}

proof fn contents_agree(a: Row, b: Row, items: [Item], lane_count: Int) {
  require are_both_right(a, b, items, lane_count)

  claim every bar in a.segments { b.segments.has(bar) }
  claim every place, cell in a.cells {
    every index in cell.hidden { b.cells[place].hidden.has(index) }
  }

  lanes_agree(a, b, items, lane_count)
  lanes_agree(b, a, items, lane_count)

  prove every place, cell in a.cells {
    every index in cell.hidden { b.cells[place].hidden.has(index) }
  } by {
    is_shown_or_hidden(b, items, index, place)
  }
}

proof fn rows_agree(a: Row, b: Row, items: [Item], lane_count: Int) {
  require are_both_right(a, b, items, lane_count)

  claim a == b

  contents_agree(a, b, items, lane_count)
  contents_agree(b, a, items, lane_count)
  same_members_sorted(a.segments, b.segments, (x, y) => goes_before(x.item, y.item, items))
  prove every place in 0..a.cells.size { a.cells[place].hidden == b.cells[place].hidden } by {
    same_members_sorted(
      a.cells[place].hidden,
      b.cells[place].hidden,
      (x, y) => goes_before(x, y, items),
    )
  }
}

proof fn cells_agree(a: [Cell], b: [Cell], grid: Grid, at: Int) {
  require grid.is_valid() and are_cells_of(a, grid, at) and are_cells_of(b, grid, at)

  claim are_same_cells(a, b)

  same_members_sorted(a.map(cell => cell.number), b.map(cell => cell.number), (x, y) => x < y)
}
