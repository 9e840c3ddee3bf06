// Runs bars on over the blank cells at their ends, once lanes and counts are settled.

part of weekbars

fn Row.run_over_blanks(
  edit self,
  items: [Item],
  grid: Grid,
  hidden_days: HiddenDays,
  row_number: Int,
) {
  proved require grid.is_valid()
    and 0 <= row_number < row_count(grid)
    and hidden_days.are_those_of(grid)
  proved require grid.run_over_blanks and @is_settled(items, grid, row_number)

  claim @is_finished(items, grid, row_number)

  placed = row_cells(grid, hidden_days, row_number, with_blanks: true)
  proof settled_row_is_ready(self, items, grid, row_number, placed)
  @segments = share_out_blanks(@segments, items, @cells, placed)
  proof longer_row_is_finished(self, old self, items, grid, row_number, placed)
}

// `placed` has the row's cell in each column, whether it's shown or blank. Items that only meet on
// hidden days can share a lane, so two bars may reach the same blank. The earlier bar gets it.
fn share_out_blanks(
  bars: [Segment],
  items: [Item],
  cells: [Cell],
  placed: [Cell],
) -> List<Segment> {
  proved require are_in_order(cells) and are_in_order(placed) and are_ready(bars, items, cells)
  proved require every bar in bars { bar.ends_on(placed) }

  claim result.size == bars.size and have_run_on(result, bars, items, cells, placed)

  // The cell that an end has run on to, by its lane and the shown cell that it ran on from.
  var firsts = Map<(Int, Int), Int>(), lasts = Map<(Int, Int), Int>()
  var longer = List<Segment>()
  longer.reserve(bars.size)
  for i, bar in bars {
    invariant longer.size == i and have_run_on(longer, bars, items, cells, placed)
    invariant records_firsts(firsts, longer, bars) and records_lasts(lasts, longer, bars)

    left = shown_before(bar.first, cells)
    right = shown_after(bar.last, cells)
    left_limit = lasts.get((bar.lane, left)) else left
    right_limit = firsts.get((bar.lane, right)) else right
    proof limits_are_right(longer, bars, items, cells, placed, firsts, lasts, left, right)
    long = redraw_between(bar, left_limit, right_limit, items, placed)
    proof one_more_has_run_on(longer, long, bars, items, cells, placed, left_limit, right_limit)
    if long.first < bar.first { firsts[(bar.lane, bar.first)] = long.first }
    if long.last > bar.last { lasts[(bar.lane, bar.last)] = long.last }
    longer.push(long)
  }

  longer
}

// The nearest shown cell before this one, or a number that's before any grid.
fn shown_before(number: Int, cells: [Cell]) -> Int {
  proved require are_in_order(cells) and number >= 0

  claim is_shown_before(result, number, cells)

  position = cells.partition_point(cell => cell.number < number)
  if position > 0 { cells[position - 1].number } else { -1 }
}

// The nearest shown cell after this one, or a number that's after any grid.
fn shown_after(number: Int, cells: [Cell]) -> Int {
  proved require are_in_order(cells) and number < after_any_grid

  claim is_shown_after(result, number, cells)

  position = cells.partition_point(cell => cell.number <= number)
  if position < cells.size { cells[position].number } else { after_any_grid }
}

// Draws the bar over all its item's cells that are between the limits, which aren't included.
fn redraw_between(bar: Segment, left: Int, right: Int, items: [Item], placed: [Cell]) -> Segment {
  proved require are_in_order(placed) and bar.is_drawn_on(placed, items)
  proved require left < bar.first and bar.last < right

  claim result.is_no_shorter_than(bar) and result.is_drawn_on(placed, items)
  claim fills(result, items[bar.item], left, right, placed)

  item = items[bar.item]
  span = span_of(max(item.first, left + 1), min(item.last, right - 1), placed)
    else panic("the bar's own cells are between the limits")
  segment_of(items, bar.item, bar.lane, span, placed)
}
