// Shows that each cell's bars and hidden items add up to the items that cover it, and that its
// hidden pins add up too.

part of weekbars

proof fn hidden_at_most_once(
  pieces: Pieces,
  plan: Plan,
  items: [Item],
  position: Int,
  n: Int,
  index: Int,
) {
  require is_queue(pieces.owners, items, pieces.have_leaders())

  claim owners_hidden_at(pieces, plan, position, n).count_of(index) <= 1

  if n > 0 {
    hidden_at_most_once(pieces, plan, items, position, n - 1, index)
  }
}

proof fn drawn_at_most_once(bars: [Segment], cell: Cell, index: Int) {
  require every i in 0..bars.size {
    every j in 0..i {
      if bars[j].item == bars[i].item { bars[j].column + bars[j].width <= bars[i].column }
    }
  }

  claim bars.count(bar => bar.item == index and bar.is_over(cell))
    == Int(any bar in bars { bar.item == index and bar.is_over(cell) })

  if bars.size > 0 { drawn_at_most_once(bars[..bars.size - 1], cell, index) }
}

proof fn item_appears_once(
  row: Row,
  items: [Item],
  pieces: Pieces,
  plan: Plan,
  position: Int,
  index: Int,
) {
  require is_made_from(row, items, pieces, plan)
  require 0 <= position < row.cells.size and 0 <= index < items.size

  spec cell = row.cells[position]

  claim row.segments.count(bar => bar.item == index and bar.is_over(cell))
      + cell.hidden.count_of(index)
    == Int(items[index].covers(cell.number))

  drawn_at_most_once(row.segments, cell, index)
  hidden_at_most_once(pieces, plan, items, position, plan.assigned.size, index)
  prove Int(any bar in row.segments { bar.item == index and bar.is_over(cell) })
      + Int(cell.hidden.has(index))
    == Int(items[index].covers(cell.number))
}

// Adds up the first n items, one at a time.
proof fn first_items_add_up(bars: [Segment], cell: Cell, items: [Item], n: Int) {
  require 0 <= n <= items.size
  require (every bar in bars { bar.item >= 0 }) and every index in cell.hidden { index >= 0 }
  require every index, item in items {
    bars.count(bar => bar.item == index and bar.is_over(cell)) + cell.hidden.count_of(index)
      == Int(item.covers(cell.number))
  }

  claim bars.count(bar => bar.item < n and bar.is_over(cell))
      + cell.hidden.count(index => index < n)
    == items[..n].count(item => item.covers(cell.number))

  if n > 0 {
    first_items_add_up(bars, cell, items, n - 1)
    prove bars.count(bar => bar.item < n and bar.is_over(cell))
      == bars.count(bar => bar.item < n - 1 and bar.is_over(cell))
        + bars.count(bar => bar.item == n - 1 and bar.is_over(cell))
  }
}

proof fn cells_add_up(row: Row, items: [Item], lane_count: Int) {
  require bars_keep_to_one_lane(row, items, lane_count)
    and counts_are_real(row, items, lane_count)
    and each_item_appears_once(row, items)

  claim totals_match(row, items)

  prove every cell in row.cells {
    row.segments.count(bar => bar.is_over(cell)) + cell.hidden.size
      == items.count(item => item.covers(cell.number))
  } by {
    first_items_add_up(row.segments, cell, items, items.size)
  }
}

proof fn pins_add_up(pieces: Pieces, plan: Plan, items: [Item], position: Int, n: Int) {
  require pieces.match_pins(items)

  claim pins_hidden_at(pieces, plan, position, n)
    == owners_hidden_at(pieces, plan, position, n).count(index => is_pinned(index, items))

  if n > 0 { pins_add_up(pieces, plan, items, position, n - 1) }
}
