// The terms in which lay_out's claims are written. They're never compiled, and call none of the
// code that they judge. The rules are numbered as in NOTES.md.

part of weekbars

pub spec fn Item.covers(self, number: Int) -> Bool { @first <= number <= @last }

pub spec fn Grid.is_valid(self) -> Bool {
  @cell_count >= 0
    and @cells_per_row >= 1
    and @lanes >= 1
    and every column in @hidden_columns { 0 <= column < @cells_per_row }
}

// Whether the input really has this fault, in the very column or item that it names.
pub spec fn Problem.is_true_of(self, items: [Item], grid: Grid) -> Bool {
  match self {
    :negative_cell_count => grid.cell_count < 0
    :no_cells_per_row => grid.cells_per_row < 1
    :no_lanes => grid.lanes < 1
    :no_such_column(column) => {
      grid.hidden_columns.has(column) and not (0 <= column < grid.cells_per_row)
    }
    :ends_before_start(index) => 0 <= index < items.size and items[index].last < items[index].first
  }
}

// Whether the cell with this number has a place in that row, where it's either shown or blank.
pub spec fn Grid.places(self, row_number: Int, number: Int) -> Bool {
  place = number - row_number * @cells_per_row
  0 <= place < @cells_per_row and number < @cell_count and not @hidden_columns.has(place)
}

// Whether the cell with this number is in that row, and isn't a hidden day.
pub spec fn Grid.shows(self, row_number: Int, number: Int) -> Bool {
  @places(row_number, number) and not @hidden_cells.has(number)
}

// How many columns are shown before this place in a row.
pub spec fn Grid.column_of(self, place: Int) -> Int {
  range_list(0, place).count(earlier => not @hidden_columns.has(earlier))
}

// Whether the cell with this number has a place in that row, and is drawn in this column.
pub spec fn Grid.puts(self, row_number: Int, number: Int, column: Int) -> Bool {
  @places(row_number, number) and column == @column_of(number - row_number * @cells_per_row)
}

// Whether each cell has a higher number and a later column than those before it, and all of them
// could be in a grid.
pub spec fn are_in_order(cells: [Cell]) -> Bool {
  every i, cell in cells {
    0 <= cell.column <= cell.number < after_any_grid and every j in 0..i {
      cells[j].number < cell.number and cells[j].column < cell.column
    }
  }
}

// Whether these are all the cells that the grid shows in that row, and no others, in their columns.
pub spec fn are_cells_of(cells: [Cell], grid: Grid, row_number: Int) -> Bool {
  are_in_order(cells)
    and (every cell in cells { grid.shows(row_number, cell.number) })
    and (every cell in cells { grid.puts(row_number, cell.number, cell.column) })
    and every number in 0..grid.cell_count {
      if grid.shows(row_number, number) {
        any cell in cells { cell.number == number }
      }
    }
}

// Whether two lists of cells differ only in what they hide.
pub spec fn are_same_cells(a: [Cell], b: [Cell]) -> Bool {
  a.size == b.size and every position in 0..a.size {
    a[position].number == b[position].number and a[position].column == b[position].column
  }
}

// Whether every cell, and every bar from end to end, is inside this many columns.
pub spec fn Row.fits_in(self, column_count: Int) -> Bool {
  (every cell in @cells { 0 <= cell.column < column_count })
    and every bar in @segments { 0 <= bar.column < bar.column + bar.width <= column_count }
}

pub spec fn Segment.is_over(self, cell: Cell) -> Bool { @column <= cell.column < @column + @width }

// Whether the bar is over a cell of the row, and only over those that its item covers.
pub spec fn follows_item(bar: Segment, item: Item, cells: [Cell]) -> Bool {
  (any cell in cells { bar.is_over(cell) }) and every cell in cells {
    if bar.is_over(cell) { item.covers(cell.number) }
  }
}

// Rule 1. All of an item's segments in a row are in one lane, and only the last lane has several.
pub spec fn bars_keep_to_one_lane(row: Row, items: [Item], lane_count: Int) -> Bool {
  (every bar in row.segments {
    0 <= bar.item < items.size and follows_item(bar, items[bar.item], row.cells)
  })
    and every i, bar in row.segments {
      every j in 0..i {
        if row.segments[j].item == bar.item {
          row.segments[j].lane == bar.lane and bar.lane == lane_count - 1
        }
      }
    }
}

// Rule 1, above the last lane.
pub spec fn upper_bars_are_whole(row: Row, items: [Item], lane_count: Int) -> Bool {
  every bar in row.segments {
    0 <= bar.item < items.size and every cell in row.cells {
      if bar.lane < lane_count - 1 { bar.is_over(cell) == items[bar.item].covers(cell.number) }
    }
  }
}

// Whether the bar only stops between two neighboring cells of its item if one of them hides it.
pub spec fn only_stops_for_counts(bar: Segment, item: Item, cells: [Cell]) -> Bool {
  every position in 1..cells.size {
    left = cells[position - 1]
    right = cells[position]
    if item.covers(left.number)
        and item.covers(right.number)
        and bar.is_over(left) != bar.is_over(right) {
      left.hidden.has(bar.item) or right.hidden.has(bar.item)
    }
  }
}

// Rule 1, in any lane.
pub spec fn bars_are_as_long_as_they_can_be(row: Row, items: [Item]) -> Bool {
  every bar in row.segments {
    0 <= bar.item < items.size and only_stops_for_counts(bar, items[bar.item], row.cells)
  }
}

pub spec fn Segment.is_apart_from(self, other: Segment) -> Bool {
  @lane != other.lane or @column + @width <= other.column or other.column + other.width <= @column
}

// Rule 2, for bars.
pub spec fn bars_are_apart(row: Row, lane_count: Int) -> Bool {
  every i, bar in row.segments {
    0 <= bar.lane < lane_count and every j in 0..i { bar.is_apart_from(row.segments[j]) }
  }
}

// Rule 2, for counts.
pub spec fn counts_have_room(row: Row, lane_count: Int) -> Bool {
  every cell in row.cells {
    every bar in row.segments {
      if cell.hidden.size > 0 and bar.is_over(cell) { bar.lane != lane_count - 1 }
    }
  }
}

// Rule 3, item by item.
pub spec fn each_item_appears_once(row: Row, items: [Item]) -> Bool {
  every cell in row.cells {
    every index, item in items {
      row.segments.count(bar => bar.item == index and bar.is_over(cell))
          + cell.hidden.count_of(index)
        == Int(item.covers(cell.number))
    }
  }
}

// Rule 3, as a reader would check it.
pub spec fn totals_match(row: Row, items: [Item]) -> Bool {
  every cell in row.cells {
    row.segments.count(bar => bar.is_over(cell)) + cell.hidden.size
      == items.count(item => item.covers(cell.number))
  }
}

pub spec fn is_pinned(index: Int, items: [Item]) -> Bool {
  0 <= index < items.size and items[index].pinned
}

// Rule 3, for pins.
pub spec fn hidden_pins_are_counted(row: Row, items: [Item]) -> Bool {
  every cell in row.cells {
    cell.hidden_pins == cell.hidden.count(index => is_pinned(index, items))
  }
}

// Rule 4.
pub spec fn counts_are_real(row: Row, items: [Item], lane_count: Int) -> Bool {
  every cell in row.cells {
    cell.hidden.size != 1 and every index in cell.hidden {
      0 <= index < items.size and items[index].covers(cell.number) and every bar in row.segments {
        if bar.item == index { bar.lane == lane_count - 1 }
      }
    }
  }
}

// Whether the bar is marked as continuing at just the ends where its item goes on.
pub spec fn Segment.is_marked_right(self, items: [Item]) -> Bool {
  0 <= @item < items.size
    and @continues_before == (items[@item].first < @first)
    and @continues_after == (@last < items[@item].last)
}

// Rule 6.
pub spec fn marks_are_right(row: Row, items: [Item]) -> Bool {
  every bar in row.segments { bar.is_marked_right(items) }
}

// Whether the item with this index chooses its lane before the other one, in a row where pins do or
// don't go first. No two items tie.
pub spec fn chooses_before(index: Int, other: Int, items: [Item], pins_first: Bool) -> Bool {
  if not (0 <= index < items.size and 0 <= other < items.size) { return false }
  a = items[index]
  b = items[other]
  if pins_first and a.pinned != b.pinned { return a.pinned }
  if a.last - a.first != b.last - b.first { return a.last - a.first > b.last - b.first }
  if a.priority != b.priority { return a.priority > b.priority }
  if a.first != b.first { return a.first < b.first }
  index < other
}

// Whether a bar that chooses before the item has this lane, over one of the item's cells.
pub spec fn is_kept_from(lane: Int, index: Int, row: Row, items: [Item]) -> Bool {
  any bar in row.segments {
    bar.lane == lane
      and chooses_before(bar.item, index, items, row.pins_first)
      and any cell in row.cells { bar.is_over(cell) and items[index].covers(cell.number) }
  }
}

// Rule 5, for bars.
pub spec fn bars_are_as_high_as_they_can_be(row: Row, items: [Item]) -> Bool {
  every bar in row.segments {
    0 <= bar.item < items.size
      and every lane in 0..bar.lane { is_kept_from(lane, bar.item, row, items) }
  }
}

// Whether the item was kept from every lane but the last.
pub spec fn had_no_room(index: Int, row: Row, items: [Item], lane_count: Int) -> Bool {
  0 <= index < items.size
    and every lane in 0..lane_count - 1 { is_kept_from(lane, index, row, items) }
}

// Rule 5, for hidden items.
pub spec fn hidden_items_had_no_room(row: Row, items: [Item], lane_count: Int) -> Bool {
  every cell in row.cells {
    every index in cell.hidden { had_no_room(index, row, items, lane_count) }
  }
}

pub spec fn Segment.is_listed_before(
  self,
  other: Segment,
  items: [Item],
  pins_first: Bool,
) -> Bool {
  if @item == other.item { return @column < other.column }
  chooses_before(@item, other.item, items, pins_first)
}

// Rule 5, for the lists.
pub spec fn lists_are_in_order(row: Row, items: [Item]) -> Bool {
  (every i, bar in row.segments {
    every j in 0..i { row.segments[j].is_listed_before(bar, items, row.pins_first) }
  })
    and every cell in row.cells {
      every i, index in cell.hidden {
        every j in 0..i { chooses_before(cell.hidden[j], index, items, row.pins_first) }
      }
    }
}

// Rules 1 to 6, for the order that the row says it used.
pub spec fn Row.follows_its_order(self, items: [Item], lane_count: Int) -> Bool {
  bars_keep_to_one_lane(self, items, lane_count)
    and upper_bars_are_whole(self, items, lane_count)
    and bars_are_as_long_as_they_can_be(self, items)
    and bars_are_apart(self, lane_count)
    and counts_have_room(self, lane_count)
    and each_item_appears_once(self, items)
    and totals_match(self, items)
    and hidden_pins_are_counted(self, items)
    and counts_are_real(self, items, lane_count)
    and bars_are_as_high_as_they_can_be(self, items)
    and hidden_items_had_no_room(self, items, lane_count)
    and marks_are_right(self, items)
    and lists_are_in_order(self, items)
}

pub spec fn Row.hides_a_pin(self, items: [Item]) -> Bool {
  any cell in @cells {
    any index in cell.hidden { is_pinned(index, items) }
  }
}

// Whether this is how these cells are laid out when pins don't go first.
pub spec fn Row.is_usual_for(self, cells: [Cell], items: [Item], lane_count: Int) -> Bool {
  not @pins_first and are_same_cells(@cells, cells) and @follows_its_order(items, lane_count)
}

// Rule 8.
pub spec fn pins_go_first_where_needed(row: Row, items: [Item], lane_count: Int) -> Bool {
  if not row.pins_first { return not row.hides_a_pin(items) }
  any usual: Row {
    usual.is_usual_for(row.cells, items, lane_count) and usual.hides_a_pin(items)
  }
}

// Whether another pinned item has this lane, over one of the item's cells.
pub spec fn has_a_pin_in_its_way(lane: Int, index: Int, row: Row, items: [Item]) -> Bool {
  0 <= index < items.size and any bar in row.segments {
    bar.lane == lane
      and bar.item != index
      and is_pinned(bar.item, items)
      and any cell in row.cells { bar.is_over(cell) and items[index].covers(cell.number) }
  }
}

// Rule 9. It's worded without the order, so that it doesn't share a slip in that.
pub spec fn only_pins_hide_pins(row: Row, items: [Item], lane_count: Int) -> Bool {
  every cell in row.cells {
    every index in cell.hidden {
      if is_pinned(index, items) {
        every lane in 0..lane_count - 1 { has_a_pin_in_its_way(lane, index, row, items) }
      }
    }
  }
}

// Rules 1 to 6, 8 and 9, which are the same whether or not bars run on.
pub spec fn Row.keeps_the_rules(self, items: [Item], lane_count: Int) -> Bool {
  @follows_its_order(items, lane_count)
    and pins_go_first_where_needed(self, items, lane_count)
    and only_pins_hide_pins(self, items, lane_count)
}

// Rule 7, for where a bar may end: on cells of its item, which are shown unless bars run on.
pub spec fn ends_are_allowed(row: Row, items: [Item], grid: Grid, row_number: Int) -> Bool {
  every bar in row.segments {
    0 <= bar.item < items.size
      and items[bar.item].first <= bar.first <= bar.last <= items[bar.item].last
      and grid.puts(row_number, bar.first, bar.column)
      and grid.puts(row_number, bar.last, bar.column + bar.width - 1)
      and (grid.run_over_blanks
        or (grid.shows(row_number, bar.first) and grid.shows(row_number, bar.last)))
  }
}

pub spec fn Segment.includes(self, number: Int) -> Bool { @first <= number <= @last }

// Whether the bar could get to this cell without taking in another that's shown.
pub spec fn Segment.could_reach(self, number: Int, cells: [Cell]) -> Bool {
  every cell in cells {
    not (number <= cell.number < @first or @last < cell.number <= number)
  }
}

// Whether one of the first n bars has this cell in this lane.
pub spec fn is_taken(number: Int, lane: Int, bars: [Segment], n: Int) -> Bool {
  n <= bars.size and any j in 0..n { bars[j].lane == lane and bars[j].includes(number) }
}

// Rule 7, for how far a bar runs on. It has each blank of its item that it could reach, unless an
// earlier bar in its lane does.
pub spec fn bars_run_on(row: Row, items: [Item], grid: Grid, row_number: Int) -> Bool {
  every i, bar in row.segments {
    0 <= bar.item < items.size and every number in 0..grid.cell_count {
      if grid.places(row_number, number)
          and items[bar.item].covers(number)
          and bar.could_reach(number, row.cells) {
        bar.includes(number) or is_taken(number, bar.lane, row.segments, i)
      }
    }
  }
}

// Rule 7, for the grid's row with this number.
pub spec fn Row.has_right_ends(self, items: [Item], grid: Grid, row_number: Int) -> Bool {
  ends_are_allowed(self, items, grid, row_number)
    and if grid.run_over_blanks { bars_run_on(self, items, grid, row_number) }
}

// The rules leave nothing to the code's choice. If one is loosened so that they do, this fails.
pub proof fn only_one_row_keeps_the_rules(
  a: Row,
  b: Row,
  items: [Item],
  grid: Grid,
  row_number: Int,
) {
  require grid.is_valid()
  require are_cells_of(a.cells, grid, row_number) and a.keeps_the_rules(items, grid.lanes)
  require are_cells_of(b.cells, grid, row_number) and b.keeps_the_rules(items, grid.lanes)
  require a.has_right_ends(items, grid, row_number) and b.has_right_ends(items, grid, row_number)

  claim a == b

  only_ends_can_differ(a, b, items, grid, row_number)
  ends_agree(a, b, items, grid, row_number, a.segments.size)
}

// Whether these are the same items, with none of them pinned.
pub spec fn are_without_pins(unpinned: [Item], items: [Item]) -> Bool {
  unpinned.size == items.size
    and every index, item in items { unpinned[index] == Item { ..item, pinned: false } }
}

// Rule 8, as a caller would check it: by taking out all the pins, and laying the row out again.
pub proof fn pins_only_change_rows_that_need_them(
  row: Row,
  plain: Row,
  items: [Item],
  unpinned: [Item],
  grid: Grid,
  row_number: Int,
) {
  require grid.is_valid() and are_without_pins(unpinned, items)
  require are_cells_of(row.cells, grid, row_number) and row.keeps_the_rules(items, grid.lanes)
  require are_cells_of(plain.cells, grid, row_number)
    and plain.keeps_the_rules(unpinned, grid.lanes)
  require row.has_right_ends(items, grid, row_number)
    and plain.has_right_ends(unpinned, grid, row_number)

  claim row.pins_first == plain.hides_a_pin(items)
  claim if not plain.hides_a_pin(items) { row == plain }

  // Where a bar may end doesn't depend on pins.
  pins_move_no_ends(plain, unpinned, items, grid, row_number)

  // A row that hides no pin keeps the rules for both lists of items, so it's the other row.
  if not row.pins_first {
    pins_in_view_change_nothing(row, items, unpinned, grid.lanes)
    only_one_row_keeps_the_rules(row, plain, unpinned, grid, row_number)
  } else if not plain.hides_a_pin(items) {
    // The same goes the other way round.
    pins_in_view_change_nothing(plain, unpinned, items, grid.lanes)
    only_one_row_keeps_the_rules(row, plain, items, grid, row_number)
  }
}

// Whether the bar is the other one, in the same lane, with ends that are no closer together.
pub spec fn Segment.is_no_shorter_than(self, short: Segment) -> Bool {
  @item == short.item
    and @lane == short.lane
    and @first <= short.first
    and short.last <= @last
    and @column <= short.column
    and short.column + short.width <= @column + @width
}

// Rule 7, as a caller would check it: by laying the row out again, for a grid that doesn't ask.
pub proof fn running_on_only_lengthens(
  row: Row,
  plain: Row,
  items: [Item],
  grid: Grid,
  row_number: Int,
) {
  spec usual = Grid { ..grid, run_over_blanks: false }

  require grid.is_valid()
  require are_cells_of(row.cells, grid, row_number) and row.keeps_the_rules(items, grid.lanes)
  require are_cells_of(plain.cells, usual, row_number) and plain.keeps_the_rules(items, grid.lanes)
  require row.has_right_ends(items, grid, row_number)
    and plain.has_right_ends(items, usual, row_number)

  claim row.cells == plain.cells and row.pins_first == plain.pins_first
  claim row.segments.size == plain.segments.size
  claim every i, bar in row.segments { bar.is_no_shorter_than(plain.segments[i]) }

  only_ends_can_differ(row, plain, items, grid, row_number)
  numbers_are_right(row, items, grid, row_number)
  ends_are_shown(plain, items, usual, row_number)
}
