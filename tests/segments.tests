// Where a segment starts and ends, and how it's marked.
import weekbars { Grid, Segment, lay_out }
import ./notation { item, picture }

test "a bar is cut at the ends of rows, and marked where it continues" {
  expect picture([item(6, 14), item(-3, 1), item(19, 30)], Grid { cell_count: 21, lanes: 1 }) == """
    |<b  b  .  .  .  .  a>|
    |<a  a  a  a  a  a  a>|
    |<a  .  .  .  .  c  c>|
    """
}

test "a segment says which cells it ends on and where to draw it" {
  grid = Grid { cell_count: 14, lanes: 1, hidden_columns: [0, 3] }
  expect lay_out([item(5, 11)], grid).rows[1].segments == [
    Segment {
      item: 0,
      lane: 0,
      first: 8,
      last: 11,
      column: 0,
      width: 3,
      continues_before: true,
      continues_after: false,
    },
  ]
}

test "a bar passes over a blank cell, but doesn't end on one" {
  items = [item(0, 3), item(2, 2), item(4, 6)]
  expect picture(items, Grid { cell_count: 7, lanes: 1, hidden_cells: [0, 2, 6] }) == """
    | . <a  a  a  c  c> . |
    """
}
