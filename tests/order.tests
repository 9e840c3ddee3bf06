// The order in which items choose lanes, when none is pinned.
import weekbars { Grid, lay_out }
import ./notation { item, picture, rows_of }

test "a nine-day trip stays on top of a dozen appointments, even where little of it is in the row" {
  items = [item(4, 6)] + List.filled(12, item(7, 7, priority: 9)) + [item(6, 14)]
  grid = Grid { cell_count: 14, lanes: 3 }
  expect picture(items, grid) == """
    | .  .  .  .  .  .  n>|
    | .  .  .  .  a  a  a |
    | .  .  .  .  .  .  . |
    |<n  n  n  n  n  n  n>|
    | b  .  .  .  .  .  . |
    |+11  .  .  .  .  .  . |
    """
  expect lay_out(items, grid).rows[1].cells[0].hidden == [2, 3, 4, 5, 6, 7, 8, 9, 10, 11, 12]
}

test "ties in length go to the higher priority, the earlier start and then the earlier item" {
  items = [item(1, 2), item(0, 1), item(0, 1), item(1, 2, priority: 1)]
  expect picture(items, Grid { cell_count: 3, cells_per_row: 3, lanes: 4 }) == """
    | .  d  d |
    | b  b  . |
    | c  c  . |
    | .  a  a |
    """
}

test "days that don't show count toward an item's length" {
  items = [item(4, 6), item(3, 4), item(4, 4)]
  expect picture(items, Grid { cell_count: 7, lanes: 2, hidden_columns: [5, 6] }) == """
    | .  .  .  .  a>|
    | .  .  .  b>+2 |
    """
}

test "long bars go first even where another order would hide nothing" {
  items = [item(0, 2), item(4, 6), item(2, 3), item(3, 4)]
  expect picture(items, Grid { cell_count: 7, lanes: 2 }) == """
    | a  a  a  .  b  b  b |
    | .  .  c>+2 <d  .  . |
    """
}

test "the most extreme cells and priorities are ranked like any others" {
  low = Int.min_value()
  high = Int.max_value()
  items = [item(0, 0, low), item(0, 0, high), item(0, high), item(low, high)]
  expect picture(items, Grid { cell_count: 2, cells_per_row: 2, lanes: 4 }) == """
    |<d  d>|
    | c  c>|
    | b  . |
    | a  . |
    """
}

test "an item moves up in its next row" {
  expect rows_of([item(-5, 6), item(5, 9), item(9, 9)], Grid { cell_count: 14, lanes: 3 })
    == ["<A 0-6 in 0, B 5-6> in 1", "<B 7-9 in 0, C 9-9 in 1"]
}
