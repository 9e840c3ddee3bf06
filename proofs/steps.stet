// The terms in which the steps of bars.stet say what they hand to each other.

part of weekbars

// Whether two lists of cells differ only in what they hide.
spec fn are_same_cells(a: [Cell], b: [Cell]) -> Bool {
  a.size == b.size and every at in 0..a.size {
    a[at].number == b[at].number and a[at].column == b[at].column
  }
}

// Whether these are indexes of different items, in the order that they choose lanes.
spec fn is_queue(queue: [Int], items: [Item]) -> Bool {
  (every index in queue { 0 <= index < items.size }) and every i in 0..queue.size {
    every j in 0..i {
      queue[j] != queue[i] and goes_before(queue[j], queue[i], items)
    }
  }
}

spec fn reaches(item: Item, grid: Grid, row: Int) -> Bool {
  first = max(item.first, 0)
  last = min(item.last, grid.cell_count - 1)
  grid.cells_per_row >= 1
    and first <= last
    and first / grid.cells_per_row <= row <= last / grid.cells_per_row
}

// Whether the indexes include every item that covers one of the cells.
spec fn has_all(indexes: [Int], items: [Item], cells: [Cell]) -> Bool {
  every index, item in items {
    every cell in cells {
      if item.covers(cell.number) { indexes.has(index) }
    }
  }
}

spec fn Pieces.fit(self, width: Int) -> Bool {
  @owners.size == @spans.size and every span in @spans { span.end <= width }
}

// Whether each piece spans exactly the cells that its owner covers.
spec fn Pieces.match_items(self, items: [Item], cells: [Cell]) -> Bool {
  @fit(cells.size) and is_queue(@owners, items) and every at, span in @spans {
    every place, cell in cells { span.holds(place) == items[@owners[at]].covers(cell.number) }
  }
}

// A piece that's inside another, and reaches neither of its ends, belongs to a shorter item.
proof fn longer_items_do_not_fit_inside(pieces: Pieces, items: [Item], cells: [Cell]) {
  require pieces.match_items(items, cells) and are_in_order(cells)

  claim lanes.none_is_inside_a_later_one(pieces.spans)

  prove every at, span in pieces.spans {
    items[pieces.owners[at]].covers(cells[span.start].number)
      and items[pieces.owners[at]].covers(cells[span.end - 1].number)
  }
}

// Whether the bar is the one for piece number at.
spec fn draws(
  bar: Segment,
  at: Int,
  items: [Item],
  pieces: Pieces,
  assigned: [Int?],
  cells: [Cell],
) -> Bool {
  if not (0 <= at < assigned.size and at < pieces.spans.size and at < pieces.owners.size) {
    return false
  }

  span = pieces.spans[at]
  if not (span.end <= cells.size and 0 <= bar.item < items.size) { return false }
  first = cells[span.start]
  last = cells[span.end - 1]
  bar.item == pieces.owners[at]
    and assigned[at] == bar.lane
    and bar.first == first.number
    and bar.last == last.number
    and bar.column == first.column
    and bar.column + bar.width - 1 == last.column
    and bar.continues_before == (items[bar.item].first < bar.first)
    and bar.continues_after == (bar.last < items[bar.item].last)
}

// Whether there's one bar for each of the first n pieces that has a lane, in order, and no other.
spec fn are_drawn(
  bars: [Segment],
  items: [Item],
  pieces: Pieces,
  assigned: [Int?],
  cells: [Cell],
  n: Int,
) -> Bool {
  n <= assigned.size
    and (every bar in bars {
      any at in 0..n { draws(bar, at, items, pieces, assigned, cells) }
    })
    and (every at in 0..n {
      if assigned[at] is not none {
        any bar in bars { draws(bar, at, items, pieces, assigned, cells) }
      }
    })
    and every i in 0..bars.size {
      every j in 0..i { goes_before(bars[j].item, bars[i].item, items) }
    }
}

spec fn hides(pieces: Pieces, assigned: [Int?], at: Int, place: Int) -> Bool {
  0 <= at < assigned.size
    and at < pieces.spans.size
    and at < pieces.owners.size
    and assigned[at] is none
    and pieces.spans[at].holds(place)
}

// The owners of those of the first n pieces that are hidden at this place.
spec fn hidden_at(pieces: Pieces, assigned: [Int?], place: Int, n: Int) -> [Int] {
  claim every at in 0..n {
    if hides(pieces, assigned, at, place) { result.has(pieces.owners[at]) }
  }

  claim every index in result {
    any at in 0..n {
      hides(pieces, assigned, at, place) and pieces.owners[at] == index
    }
  }

  if n <= 0 { return [] }
  before = hidden_at(pieces, assigned, place, n - 1)
  if hides(pieces, assigned, n - 1, place) { before + [pieces.owners[n - 1]] } else { before }
}
