// Shows that a row whose bars have run on still keeps the rules, and has the right ends.

part of weekbars

// Whether the bar ends on cells of this list that its item covers, and is marked to suit its item.
spec fn Segment.is_drawn_on(self, cells: [Cell], items: [Item]) -> Bool {
  @ends_on(cells)
    and @is_marked_right(items)
    and items[@item].first <= @first <= @last <= items[@item].last
}

// Whether the bars are drawn on these cells, and don't overlap.
spec fn are_ready(bars: [Segment], items: [Item], cells: [Cell]) -> Bool {
  every i, bar in bars {
    bar.is_drawn_on(cells, items) and every j in 0..i { bar.shares_no_cell_with(bars[j]) }
  }
}

// Whether `long` is the bar, run on as far as it can after the first n of `longer` have.
spec fn has_run_on(
  long: Segment,
  bar: Segment,
  longer: [Segment],
  n: Int,
  items: [Item],
  cells: [Cell],
  placed: [Cell],
) -> Bool {
  n <= longer.size
    and long.is_no_shorter_than(bar)
    and long.is_drawn_on(placed, items)
    and (every cell in cells { long.includes(cell.number) == bar.includes(cell.number) })
    and (every j in 0..n { long.shares_no_cell_with(longer[j]) })
    and every cell in placed {
      if items[bar.item].covers(cell.number) and long.could_reach(cell.number, cells) {
        long.includes(cell.number) or is_taken(cell.number, bar.lane, longer, n)
      }
    }
}

spec fn have_run_on(
  longer: [Segment],
  bars: [Segment],
  items: [Item],
  cells: [Cell],
  placed: [Cell],
) -> Bool {
  longer.size <= bars.size
    and every i, long in longer { has_run_on(long, bars[i], longer, i, items, cells, placed) }
}

// Whether the map has just the first cells of the bars that have run on to the left.
spec fn records_firsts(firsts: Map<(Int, Int), Int>, longer: [Segment], bars: [Segment]) -> Bool {
  longer.size <= bars.size
    and (every j, long in longer {
      (firsts.get((bars[j].lane, bars[j].first)) else bars[j].first) == long.first
    })
    and every key, _ in firsts {
      any j in 0..longer.size { key == (bars[j].lane, bars[j].first) }
    }
}

// The same, for the last cells.
spec fn records_lasts(lasts: Map<(Int, Int), Int>, longer: [Segment], bars: [Segment]) -> Bool {
  longer.size <= bars.size
    and (every j, long in longer {
      (lasts.get((bars[j].lane, bars[j].last)) else bars[j].last) == long.last
    })
    and every key, _ in lasts {
      any j in 0..longer.size { key == (bars[j].lane, bars[j].last) }
    }
}

// Whether the next bar's lane is free just between these limits, which aren't included, as far as
// the bar could reach.
spec fn is_room(left: Int, right: Int, bar: Segment, longer: [Segment], cells: [Cell]) -> Bool {
  -1 <= left < bar.first <= bar.last < right
    and (every cell in cells {
      if left < cell.number < right { bar.includes(cell.number) }
    })
    and (every long in longer {
      if long.lane == bar.lane { long.last <= left or right <= long.first }
    })
    and every number in 0..after_any_grid {
      if bar.could_reach(number, cells) {
        left < number < right or is_taken(number, bar.lane, longer, longer.size)
      }
    }
}

spec fn is_shown_before(left: Int, number: Int, cells: [Cell]) -> Bool {
  -1 <= left < number
    and (left == -1 or has_number(cells, left))
    and every cell in cells { not (left < cell.number < number) }
}

spec fn is_shown_after(right: Int, number: Int, cells: [Cell]) -> Bool {
  number < right
    and (right == after_any_grid or has_number(cells, right))
    and every cell in cells { not (number < cell.number < right) }
}

proof fn limits_are_right(
  longer: [Segment],
  bars: [Segment],
  items: [Item],
  cells: [Cell],
  placed: [Cell],
  firsts: Map<(Int, Int), Int>,
  lasts: Map<(Int, Int), Int>,
  left: Int,
  right: Int,
) {
  require longer.size < bars.size and are_in_order(cells) and are_ready(bars, items, cells)
  require have_run_on(longer, bars, items, cells, placed)
  require records_firsts(firsts, longer, bars) and records_lasts(lasts, longer, bars)
  require is_shown_before(left, bars[longer.size].first, cells)
  require is_shown_after(right, bars[longer.size].last, cells)

  spec bar = bars[longer.size]
  spec left_limit = lasts.get((bar.lane, left)) else left
  spec right_limit = firsts.get((bar.lane, right)) else right

  claim is_room(left_limit, right_limit, bar, longer, cells)

  // An earlier bar on the left either ran on from the nearest shown cell, or stopped before it.
  prove every j, long in longer {
    if long.lane == bar.lane and bars[j].last < bar.first { long.last <= left_limit }
  }

  // The same goes for one on the right.
  prove every j, long in longer {
    if long.lane == bar.lane and bar.last < bars[j].first { right_limit <= long.first }
  }
}

spec fn fills(long: Segment, item: Item, left: Int, right: Int, placed: [Cell]) -> Bool {
  left < long.first and long.last < right and every cell in placed {
    if left < cell.number < right and item.covers(cell.number) { long.includes(cell.number) }
  }
}

proof fn one_more_has_run_on(
  longer: [Segment],
  long: Segment,
  bars: [Segment],
  items: [Item],
  cells: [Cell],
  placed: [Cell],
  left: Int,
  right: Int,
) {
  require longer.size < bars.size and have_run_on(longer, bars, items, cells, placed)
  require are_in_order(placed) and is_room(left, right, bars[longer.size], longer, cells)
  require long.is_no_shorter_than(bars[longer.size]) and long.is_drawn_on(placed, items)
  require fills(long, items[long.item], left, right, placed)

  claim have_run_on(longer + [long], bars, items, cells, placed)
}

proof fn settled_row_is_ready(
  row: Row,
  items: [Item],
  grid: Grid,
  row_number: Int,
  placed: [Cell],
) {
  require row.is_settled(items, grid, row_number) and are_places_of(placed, grid, row_number)

  claim are_ready(row.segments, items, row.cells)
  claim every bar in row.segments { bar.ends_on(placed) }

  numbers_are_right(row, items, grid, row_number)
}

spec fn is_run_on_from(row: Row, short: Row, items: [Item], placed: [Cell]) -> Bool {
  row.cells == short.cells
    and row.pins_first == short.pins_first
    and row.segments.size == short.segments.size
    and are_ready(short.segments, items, short.cells)
    and have_run_on(row.segments, short.segments, items, short.cells, placed)
}

proof fn longer_ends_are_right(
  row: Row,
  short: Row,
  items: [Item],
  grid: Grid,
  row_number: Int,
  placed: [Cell],
) {
  require grid.run_over_blanks and are_places_of(placed, grid, row_number)
  require is_run_on_from(row, short, items, placed)

  claim row.has_right_ends(items, grid, row_number) and marks_are_right(row, items)
}

proof fn longer_row_is_finished(
  row: Row,
  short: Row,
  items: [Item],
  grid: Grid,
  row_number: Int,
  placed: [Cell],
) {
  require grid.run_over_blanks and are_places_of(placed, grid, row_number)
  require short.is_settled(items, grid, row_number) and is_run_on_from(row, short, items, placed)

  claim row.is_finished(items, grid, row_number)

  longer_ends_are_right(row, short, items, grid, row_number, placed)
  numbers_are_right(short, items, grid, row_number)
  numbers_are_right(row, items, grid, row_number)
  matching_row_keeps_the_rules(row, short, items, grid.lanes)
}
