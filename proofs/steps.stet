// The terms in which the steps of bars.stet say what they hand to each other.

part of weekbars

spec fn Cell.hides_nothing(self) -> Bool { @hidden.is_empty() and @hidden_pins == 0 }

// Whether this is the grid's row number `at`, before any bar has run on.
spec fn Row.is_settled(self, items: [Item], grid: Grid, at: Int) -> Bool {
  are_cells_of(@cells, grid, at)
    and @keeps_the_rules(items, grid.lanes)
    and every bar in @segments { bar.ends_on(@cells) }
}

spec fn Row.is_finished(self, items: [Item], grid: Grid, at: Int) -> Bool {
  are_cells_of(@cells, grid, at)
    and @keeps_the_rules(items, grid.lanes)
    and @has_right_ends(items, grid, at)
}

// Whether these are indexes of different items, in the order that they choose lanes.
spec fn is_queue(queue: [Int], items: [Item], pins_first: Bool) -> Bool {
  (every index in queue { 0 <= index < items.size }) and every i in 0..queue.size {
    every j in 0..i {
      queue[j] != queue[i] and chooses_before(queue[j], queue[i], items, pins_first)
    }
  }
}

spec fn reaches(item: Item, grid: Grid, row: Int) -> Bool {
  first = max(item.first, 0)
  last = min(item.last, grid.cell_count - 1)
  grid.cells_per_row >= 1
    and first <= last
    and first / grid.cells_per_row <= row <= last / grid.cells_per_row
}

// Whether the indexes include every item that covers one of the cells.
spec fn has_all(indexes: [Int], items: [Item], cells: [Cell]) -> Bool {
  every index, item in items {
    every cell in cells {
      if item.covers(cell.number) { indexes.has(index) }
    }
  }
}

spec fn Pieces.have_leaders(self) -> Bool { @leaders > 0 }

// Whether the leaders are exactly the pinned pieces.
spec fn Pieces.lead_with_pins(self) -> Bool {
  0 <= @leaders <= @pinned.size and every piece, pinned in @pinned { pinned == (piece < @leaders) }
}

spec fn Pieces.fit(self, width: Int) -> Bool {
  @owners.size == @spans.size
    and @pinned.size == @spans.size
    and every span in @spans { span.end <= width }
}

spec fn Pieces.match_pins(self, items: [Item]) -> Bool {
  @pinned.size == @owners.size
    and every at, owner in @owners { @pinned[at] == is_pinned(owner, items) }
}

// Whether each piece spans exactly the cells that its owner covers, and has its owner's pin.
spec fn Pieces.match_items(self, items: [Item], cells: [Cell]) -> Bool {
  @fit(cells.size)
    and is_queue(@owners, items, @have_leaders())
    and @match_pins(items)
    and (@leaders == 0 or @lead_with_pins())
    and every at, span in @spans {
      every place, cell in cells { span.holds(place) == items[@owners[at]].covers(cell.number) }
    }
}

// Whether these are the usual pieces, with the pins as leaders, and each group in its usual order.
spec fn Pieces.have_pins_first_from(self, usual: Pieces) -> Bool {
  @lead_with_pins() and any order: List<Int> { @are_picked_from(usual, order) }
}

spec fn Pieces.are_picked_from(self, usual: Pieces, order: [Int]) -> Bool {
  order.size == @owners.size == @spans.size == @pinned.size
    and usual.owners.size == usual.spans.size == usual.pinned.size
    and (every piece in 0..usual.owners.size { order.has(piece) })
    and every i, piece in order {
      0 <= piece < usual.owners.size
        and @owners[i] == usual.owners[piece]
        and @spans[i] == usual.spans[piece]
        and @pinned[i] == usual.pinned[piece]
        and every j in 0..i { order[j] < piece or j < @leaders <= i }
    }
}

proof fn reordered_pieces_match(pieces: Pieces, usual: Pieces, items: [Item], cells: [Cell]) {
  require usual.match_items(items, cells) and has_all(usual.owners, items, cells)
  require usual.leaders == 0 and pieces.have_pins_first_from(usual)

  claim pieces.match_items(items, cells) and has_all(pieces.owners, items, cells)
}

// A piece that's inside another, and reaches neither of its ends, belongs to a shorter item. So it
// only goes before the other for being pinned.
proof fn longer_items_do_not_fit_inside(pieces: Pieces, items: [Item], cells: [Cell]) {
  require pieces.match_items(items, cells) and are_in_order(cells)

  claim lanes.only_leaders_lie_inside(pieces.spans, pieces.leaders)

  prove every at, span in pieces.spans {
    items[pieces.owners[at]].covers(cells[span.start].number)
      and items[pieces.owners[at]].covers(cells[span.end - 1].number)
  }
}

// Whether the bar begins and ends on cells of this list. The steps know cells and not the grid, and
// ends_are_allowed follows from this once the cells are known to be the grid's.
spec fn Segment.ends_on(self, cells: [Cell]) -> Bool {
  @width >= 1
    and (any cell in cells { cell.number == @first and cell.column == @column })
    and any cell in cells { cell.number == @last and cell.column == @column + @width - 1 }
}

// Whether the bar is over just the cells at the span's positions, and is marked to suit its item.
spec fn Segment.spans(self, span: Span, items: [Item], cells: [Cell]) -> Bool {
  span.end <= cells.size
    and @ends_on(cells)
    and @is_marked_right(items)
    and every place, cell in cells { @is_over(cell) == span.holds(place) }
}

spec fn Plan.fits(self, pieces: Pieces, width: Int) -> Bool {
  pieces.fit(width) and @assigned.size == pieces.spans.size and @crowded.size == width
}

// Whether piece number at is drawn at this place.
spec fn shows(pieces: Pieces, plan: Plan, at: Int, place: Int) -> Bool {
  0 <= at < pieces.spans.size
    and pieces.spans[at].holds(place)
    and not hides(pieces, plan, at, place)
}

// Whether the bar is one of those for piece number at.
spec fn draws(
  bar: Segment,
  at: Int,
  items: [Item],
  pieces: Pieces,
  plan: Plan,
  cells: [Cell],
) -> Bool {
  0 <= at < plan.assigned.size
    and at < pieces.owners.size
    and bar.item == pieces.owners[at]
    and bar.lane == (plan.assigned[at] else plan.last_lane)
    and bar.ends_on(cells)
    and bar.is_marked_right(items)
    and follows_item(bar, items[bar.item], cells)
    and is_over_a_run(bar, at, pieces, plan, cells)
}

// Whether the bar is only over places that show the piece, and doesn't stop between two of them.
// A piece that has a lane is drawn whole.
spec fn is_over_a_run(bar: Segment, at: Int, pieces: Pieces, plan: Plan, cells: [Cell]) -> Bool {
  0 <= at < plan.assigned.size
    and (every place, cell in cells {
      if plan.assigned[at] is none {
        if bar.is_over(cell) { shows(pieces, plan, at, place) }
      } else {
        bar.is_over(cell) == shows(pieces, plan, at, place)
      }
    })
    and every place in 1..cells.size {
      if shows(pieces, plan, at, place - 1) and shows(pieces, plan, at, place) {
        bar.is_over(cells[place - 1]) == bar.is_over(cells[place])
      }
    }
}

// Whether the bars go in their items' order. Only the last lane has several for one item, and each
// of those ends before the next begins.
spec fn are_in_turn(bars: [Segment], items: [Item], pins_first: Bool, last_lane: Int) -> Bool {
  every i, bar in bars {
    every j in 0..i {
      if bars[j].item == bar.item {
        bars[j].column + bars[j].width <= bar.column
          and bars[j].lane == last_lane
          and bar.lane == last_lane
      } else {
        chooses_before(bars[j].item, bar.item, items, pins_first)
      }
    }
  }
}

// Whether there are bars, in order, wherever the first n pieces show, and no others.
spec fn are_drawn(
  bars: [Segment],
  items: [Item],
  pieces: Pieces,
  plan: Plan,
  cells: [Cell],
  n: Int,
) -> Bool {
  n <= pieces.owners.size
    and (every bar in bars {
      any at in 0..n { draws(bar, at, items, pieces, plan, cells) }
    })
    and (every at in 0..n {
      every place, cell in cells {
        if shows(pieces, plan, at, place) {
          any bar in bars { bar.item == pieces.owners[at] and bar.is_over(cell) }
        }
      }
    })
    and are_in_turn(bars, items, pieces.have_leaders(), plan.last_lane)
}

// Whether the only change is a new bar of this item, in this lane, for each of the parts.
spec fn adds_bars(
  before: [Segment],
  after: [Segment],
  parts: [Span],
  index: Int,
  lane: Int,
  items: [Item],
  cells: [Cell],
) -> Bool {
  after.size == before.size + parts.size
    and (every i, bar in before { after[i] == bar })
    and every i in before.size..after.size {
      after[i].item == index
        and after[i].lane == lane
        and after[i].spans(parts[i - before.size], items, cells)
    }
}

spec fn hides(pieces: Pieces, plan: Plan, at: Int, place: Int) -> Bool {
  lanes.waits_at(pieces.spans, plan.assigned, at, place)
    and at < pieces.owners.size
    and place < plan.crowded.size
    and plan.crowded[place]
}

// The owners of those of the first n pieces that are hidden at this place.
spec fn hidden_at(pieces: Pieces, plan: Plan, place: Int, n: Int) -> [Int] {
  claim every at in 0..n {
    if hides(pieces, plan, at, place) { result.has(pieces.owners[at]) }
  }

  claim every index in result {
    any at in 0..n {
      hides(pieces, plan, at, place) and pieces.owners[at] == index
    }
  }

  if n <= 0 { return [] }
  before = hidden_at(pieces, plan, place, n - 1)
  if hides(pieces, plan, n - 1, place) { before + [pieces.owners[n - 1]] } else { before }
}

// How many of the first n pieces are pinned, and hidden at this place.
spec fn pins_hidden_at(pieces: Pieces, plan: Plan, place: Int, n: Int) -> Int {
  claim 0 <= result <= max(n, 0)

  if n <= 0 { return 0 }
  is_hidden_pin =
    hides(pieces, plan, n - 1, place) and n <= pieces.pinned.size and pieces.pinned[n - 1]
  pins_hidden_at(pieces, plan, place, n - 1) + Int(is_hidden_pin)
}
