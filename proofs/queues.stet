// The terms for a row's queue, as queues.stet hands it on.

part of weekbars

// Whether these are indexes of different items, in the order that they choose lanes.
spec fn is_queue(queue: [Int], items: [Item], pins_first: Bool) -> Bool {
  (every index in queue { 0 <= index < items.size }) and every i in 0..queue.size {
    every j in 0..i {
      queue[j] != queue[i] and chooses_before(queue[j], queue[i], items, pins_first)
    }
  }
}

spec fn reaches(item: Item, grid: Grid, row_number: Int) -> Bool {
  first = max(item.first, 0)
  last = min(item.last, grid.cell_count - 1)
  grid.cells_per_row >= 1
    and first <= last
    and first / grid.cells_per_row <= row_number <= last / grid.cells_per_row
}

// Whether the indexes include every item that covers one of the cells.
spec fn has_all(indexes: [Int], items: [Item], cells: [Cell]) -> Bool {
  every index, item in items {
    every cell in cells {
      if item.covers(cell.number) { indexes.has(index) }
    }
  }
}
