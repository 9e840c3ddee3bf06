// Shows that a row keeps each rule, given what the steps that made it claim.

part of weekbars

spec fn is_made_from(row: Row, items: [Item], pieces: Pieces, assigned: [Int?]) -> Bool {
  are_in_order(row.cells)
    and assigned.size == pieces.spans.size
    and pieces.match_items(items, row.cells)
    and has_all(pieces.owners, items, row.cells)
    and are_drawn(row.segments, items, pieces, assigned, row.cells, assigned.size)
    and every place, cell in row.cells {
      cell.hidden == hidden_at(pieces, assigned, place, assigned.size)
    }
}

proof fn row_keeps_the_rules(
  row: Row,
  items: [Item],
  pieces: Pieces,
  assigned: [Int?],
  lane_count: Int,
) {
  require is_made_from(row, items, pieces, assigned)
    and lanes.are_fair(pieces.spans, assigned, lane_count)

  claim row.keeps_the_rules(items, lane_count)

  prove marks_are_right(row, items)
  prove bars_are_whole(row, items)
  prove counts_are_real(row, items)
  prove bars_are_apart(row, lane_count)
  prove counts_have_room(row, lane_count)
  prove every place, cell in row.cells {
    every index, item in items {
      row.segments.count(bar => bar.item == index and bar.is_over(cell))
          + cell.hidden.count_of(index)
        == Int(item.covers(cell.number))
    }
  } by {
    item_appears_once(row, items, pieces, assigned, place, index)
  }

  cells_add_up(row, items)
  prove bars_are_as_high_as_they_can_be(row, items)
}
