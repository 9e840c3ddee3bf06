// The cases that the owner gave for pinned items, and some odd ones.
import weekbars { Grid, lay_out }
import ./notation { item, pin }

test "each cell counts the pinned items that it hides, and not those that it draws" {
  row = lay_out([pin(0, 4), pin(2, 3), item(3, 5), item(5, 5)], Grid {
    cell_count: 7,
    lanes: 1,
  }).rows[0]

  expect row.cells.map(cell => cell.hidden.size) == [0, 0, 2, 3, 2, 2, 0]
  expect row.cells.map(cell => cell.hidden_pins) == [0, 0, 2, 2, 1, 0, 0]
}
