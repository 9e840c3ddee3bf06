// Ranks the items, and queues each one in the rows that it reaches.

part of weekbars

// Items want lanes in the order of this key. The length is the whole item's, so a long bar keeps
// its turn in a row that holds only its last day. The length and the priority are reversed in a
// way that fits 64 bits, whatever Ints the item has.
fn rank(item: Item) -> (u64, Int, Int) {
  proved require item.first <= item.last

  (u64.max_value() - u64(i128(item.last) - item.first), -1 - item.priority, item.first)
}

// The indexes of all the items, in the order that they want lanes.
fn ranked(items: [Item]) -> List<Int> {
  proved require every item in items { item.first <= item.last }

  claim is_queue(result, items, pins_first: false)
  claim every index in 0..items.size { result.has(index) }

  // A rank is smaller than an item, so the sort misses the cache less often.
  ranks = items.map(rank)
  List.filled_by(items.size, index => index).sorted_by(index => ranks[index])
}

// For each row, the indexes of the items that reach into it, in the order that they want lanes.
fn queues_by_row(items: [Item], grid: Grid) -> List<List<Int>> {
  proved require grid.is_valid(), every item in items { item.first <= item.last }

  claim result.size == row_count(grid)
  claim every queue in result { is_queue(queue, items, pins_first: false) }
  claim every row_number, queue in result {
    every index, item in items {
      if reaches(item, grid, row_number) { queue.has(index) }
    }
  }

  order = ranked(items)
  var queues = List.filled(grid.cell_count.ceil_div(grid.cells_per_row), List<Int>())
  for turn, index in order {
    invariant every row_number, queue in queues {
      queue == order[..turn].filter(each => reaches(items[each], grid, row_number))
    }

    first = max(items[index].first, 0)
    last = min(items[index].last, grid.cell_count - 1)
    if first > last { continue }
    for row_number in first / grid.cells_per_row..last / grid.cells_per_row + 1 {
      queues[row_number].push(index)
    }
  }

  queues
}
