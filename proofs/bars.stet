// The terms for where a plan draws or hides each piece, and for the bars and lists that follow it.

part of weekbars

spec fn Plan.fits(self, pieces: Pieces, width: Int) -> Bool {
  pieces.fit(width) and @assigned.size == pieces.spans.size and @crowded.size == width
}

spec fn hides(pieces: Pieces, plan: Plan, at: Int, place: Int) -> Bool {
  lanes.waits_at(pieces.spans, plan.assigned, at, place)
    and at < pieces.owners.size
    and place < plan.crowded.size
    and plan.crowded[place]
}

// Whether piece number at is drawn at this place.
spec fn shows(pieces: Pieces, plan: Plan, at: Int, place: Int) -> Bool {
  0 <= at < pieces.spans.size
    and pieces.spans[at].holds(place)
    and not hides(pieces, plan, at, place)
}

// The owners of those of the first n pieces that are hidden at this place.
spec fn hidden_at(pieces: Pieces, plan: Plan, place: Int, n: Int) -> [Int] {
  claim every at in 0..n {
    if hides(pieces, plan, at, place) { result.has(pieces.owners[at]) }
  }

  claim every index in result {
    any at in 0..n {
      hides(pieces, plan, at, place) and pieces.owners[at] == index
    }
  }

  if n <= 0 { return [] }
  before = hidden_at(pieces, plan, place, n - 1)
  if hides(pieces, plan, n - 1, place) { before + [pieces.owners[n - 1]] } else { before }
}

// How many of the first n pieces are pinned, and hidden at this place.
spec fn pins_hidden_at(pieces: Pieces, plan: Plan, place: Int, n: Int) -> Int {
  claim 0 <= result <= max(n, 0)

  if n <= 0 { return 0 }
  is_hidden_pin =
    hides(pieces, plan, n - 1, place) and n <= pieces.pinned.size and pieces.pinned[n - 1]
  pins_hidden_at(pieces, plan, place, n - 1) + Int(is_hidden_pin)
}

// Whether the bar begins and ends on cells of this list. The steps know cells and not the grid, and
// ends_are_allowed follows from this once the cells are known to be the grid's.
spec fn Segment.ends_on(self, cells: [Cell]) -> Bool {
  @width >= 1
    and (any cell in cells { cell.number == @first and cell.column == @column })
    and any cell in cells { cell.number == @last and cell.column == @column + @width - 1 }
}

// Whether the bar is over just the cells at the span's positions, and is marked to suit its item.
spec fn Segment.spans(self, span: Span, items: [Item], cells: [Cell]) -> Bool {
  span.end <= cells.size
    and @ends_on(cells)
    and @is_marked_right(items)
    and every place, cell in cells { @is_over(cell) == span.holds(place) }
}

// Whether the bar is one of those for piece number at.
spec fn draws(
  bar: Segment,
  at: Int,
  items: [Item],
  pieces: Pieces,
  plan: Plan,
  cells: [Cell],
) -> Bool {
  0 <= at < plan.assigned.size
    and at < pieces.owners.size
    and bar.item == pieces.owners[at]
    and bar.lane == (plan.assigned[at] else plan.last_lane)
    and bar.ends_on(cells)
    and bar.is_marked_right(items)
    and follows_item(bar, items[bar.item], cells)
    and is_over_a_run(bar, at, pieces, plan, cells)
}

// Whether the bar is only over places that show the piece, and doesn't stop between two of them.
// A piece that has a lane is drawn whole.
spec fn is_over_a_run(bar: Segment, at: Int, pieces: Pieces, plan: Plan, cells: [Cell]) -> Bool {
  0 <= at < plan.assigned.size
    and (every place, cell in cells {
      if plan.assigned[at] is none {
        if bar.is_over(cell) { shows(pieces, plan, at, place) }
      } else {
        bar.is_over(cell) == shows(pieces, plan, at, place)
      }
    })
    and every place in 1..cells.size {
      if shows(pieces, plan, at, place - 1) and shows(pieces, plan, at, place) {
        bar.is_over(cells[place - 1]) == bar.is_over(cells[place])
      }
    }
}

// Whether the bars go in their items' order. Only the last lane has several for one item, and each
// of those ends before the next begins.
spec fn are_in_turn(bars: [Segment], items: [Item], pins_first: Bool, last_lane: Int) -> Bool {
  every i, bar in bars {
    every j in 0..i {
      if bars[j].item == bar.item {
        bars[j].column + bars[j].width <= bar.column
          and bars[j].lane == last_lane
          and bar.lane == last_lane
      } else {
        chooses_before(bars[j].item, bar.item, items, pins_first)
      }
    }
  }
}

// Whether there are bars, in order, wherever the first n pieces show, and no others.
spec fn are_drawn(
  bars: [Segment],
  items: [Item],
  pieces: Pieces,
  plan: Plan,
  cells: [Cell],
  n: Int,
) -> Bool {
  n <= pieces.owners.size
    and (every bar in bars {
      any at in 0..n { draws(bar, at, items, pieces, plan, cells) }
    })
    and (every at in 0..n {
      every place, cell in cells {
        if shows(pieces, plan, at, place) {
          any bar in bars { bar.item == pieces.owners[at] and bar.is_over(cell) }
        }
      }
    })
    and are_in_turn(bars, items, pieces.have_leaders(), plan.last_lane)
}

// Whether the only change is a new bar of this item, in this lane, for each of the parts.
spec fn adds_bars(
  before: [Segment],
  after: [Segment],
  parts: [Span],
  index: Int,
  lane: Int,
  items: [Item],
  cells: [Cell],
) -> Bool {
  after.size == before.size + parts.size
    and (every i, bar in before { after[i] == bar })
    and every i in before.size..after.size {
      after[i].item == index
        and after[i].lane == lane
        and after[i].spans(parts[i - before.size], items, cells)
    }
}
