// The terms for where a plan draws or hides each piece, and for the bars and lists that follow it.

part of weekbars

spec fn Plan.fits(self, pieces: Pieces, width: Int) -> Bool {
  pieces.fit(width) and @assigned.size == pieces.spans.size and @crowded.size == width
}

spec fn is_hidden_at(pieces: Pieces, plan: Plan, piece: Int, position: Int) -> Bool {
  lanes.waits_at(pieces.spans, plan.assigned, piece, position)
    and piece < pieces.owners.size
    and position < plan.crowded.size
    and plan.crowded[position]
}

// Whether the piece is drawn at this position, which it is unless a count hides it there.
spec fn is_drawn_at(pieces: Pieces, plan: Plan, piece: Int, position: Int) -> Bool {
  0 <= piece < pieces.spans.size
    and pieces.spans[piece].holds(position)
    and not is_hidden_at(pieces, plan, piece, position)
}

// The owners of those of the first n pieces that are hidden at this position.
spec fn owners_hidden_at(pieces: Pieces, plan: Plan, position: Int, n: Int) -> [Int] {
  claim every piece in 0..n {
    if is_hidden_at(pieces, plan, piece, position) { result.has(pieces.owners[piece]) }
  }

  claim every index in result {
    any piece in 0..n {
      is_hidden_at(pieces, plan, piece, position) and pieces.owners[piece] == index
    }
  }

  if n <= 0 { return [] }
  before = owners_hidden_at(pieces, plan, position, n - 1)
  if is_hidden_at(pieces, plan, n - 1, position) { before + [pieces.owners[n - 1]] } else { before }
}

// How many of the first n pieces are pinned, and hidden at this position.
spec fn pins_hidden_at(pieces: Pieces, plan: Plan, position: Int, n: Int) -> Int {
  claim 0 <= result <= max(n, 0)

  if n <= 0 { return 0 }
  is_hidden_pin =
    is_hidden_at(pieces, plan, n - 1, position) and n <= pieces.pinned.size and pieces.pinned[n - 1]
  pins_hidden_at(pieces, plan, position, n - 1) + Int(is_hidden_pin)
}

// Whether the bar begins and ends on cells of this list. The steps know cells and not the grid, and
// ends_are_allowed follows from this once the cells are known to be the grid's.
spec fn Segment.ends_on(self, cells: [Cell]) -> Bool {
  @width >= 1
    and (any cell in cells { cell.number == @first and cell.column == @column })
    and any cell in cells { cell.number == @last and cell.column == @column + @width - 1 }
}

// Whether the bar is over just the cells at the span's positions, and is marked to suit its item.
spec fn Segment.is_drawn_over(self, span: Span, items: [Item], cells: [Cell]) -> Bool {
  span.end <= cells.size
    and @ends_on(cells)
    and @is_marked_right(items)
    and every position, cell in cells { @is_over(cell) == span.holds(position) }
}

// Whether the bar is one of those for this piece.
spec fn draws(
  bar: Segment,
  piece: Int,
  items: [Item],
  pieces: Pieces,
  plan: Plan,
  cells: [Cell],
) -> Bool {
  0 <= piece < plan.assigned.size
    and piece < pieces.owners.size
    and bar.item == pieces.owners[piece]
    and bar.lane == (plan.assigned[piece] else plan.last_lane)
    and bar.ends_on(cells)
    and bar.is_marked_right(items)
    and follows_item(bar, items[bar.item], cells)
    and is_over_a_run(bar, piece, pieces, plan, cells)
}

// Whether the bar is only over positions where the piece is drawn, and doesn't stop between two of
// them. A piece that has a lane is drawn whole.
spec fn is_over_a_run(bar: Segment, piece: Int, pieces: Pieces, plan: Plan, cells: [Cell]) -> Bool {
  0 <= piece < plan.assigned.size
    and (every position, cell in cells {
      if plan.assigned[piece] is none {
        if bar.is_over(cell) { is_drawn_at(pieces, plan, piece, position) }
      } else {
        bar.is_over(cell) == is_drawn_at(pieces, plan, piece, position)
      }
    })
    and every position in 1..cells.size {
      if is_drawn_at(pieces, plan, piece, position - 1)
          and is_drawn_at(pieces, plan, piece, position) {
        bar.is_over(cells[position - 1]) == bar.is_over(cells[position])
      }
    }
}

// Whether the bars go in their items' order. Only the last lane has several for one item, and each
// of those ends before the next begins.
spec fn are_in_turn(bars: [Segment], items: [Item], pins_first: Bool, last_lane: Int) -> Bool {
  every i, bar in bars {
    every j in 0..i {
      if bars[j].item == bar.item {
        bars[j].column + bars[j].width <= bar.column
          and bars[j].lane == last_lane
          and bar.lane == last_lane
      } else {
        chooses_before(bars[j].item, bar.item, items, pins_first)
      }
    }
  }
}

// Whether there are bars, in order, wherever the first n pieces are drawn, and no others.
spec fn are_drawn(
  bars: [Segment],
  items: [Item],
  pieces: Pieces,
  plan: Plan,
  cells: [Cell],
  n: Int,
) -> Bool {
  n <= pieces.owners.size
    and (every bar in bars {
      any piece in 0..n { draws(bar, piece, items, pieces, plan, cells) }
    })
    and (every piece in 0..n {
      every position, cell in cells {
        if is_drawn_at(pieces, plan, piece, position) {
          any bar in bars { bar.item == pieces.owners[piece] and bar.is_over(cell) }
        }
      }
    })
    and are_in_turn(bars, items, pieces.have_leaders(), plan.last_lane)
}

// Whether the only change is a new bar of this item, in this lane, for each of the parts.
spec fn adds_bars(
  before: [Segment],
  after: [Segment],
  parts: [Span],
  index: Int,
  lane: Int,
  items: [Item],
  cells: [Cell],
) -> Bool {
  after.size == before.size + parts.size
    and (every i, bar in before { after[i] == bar })
    and every i in before.size..after.size {
      after[i].item == index
        and after[i].lane == lane
        and after[i].is_drawn_over(parts[i - before.size], items, cells)
    }
}
