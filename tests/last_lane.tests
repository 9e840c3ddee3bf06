// How the last lane is shared between counts, and the bars that are broken around them.
import weekbars { Grid, lay_out }
import ./notation { columns_of, item, picture, rows_of }

test "a trip is broken around an appointment" {
  expect rows_of([item(0, 8), item(3, 3)], Grid { cell_count: 14, lanes: 1 })
    == ["A 0-2> in 0, <A 4-6> in 0, 3 hides AB", "<A 7-8 in 0"]
}

test "a bar under a longer one is broken at each crowded day" {
  items = [item(0, 13), item(4, 12), item(8, 8), item(10, 10), item(10, 10, priority: 1)]
  expect rows_of(items, Grid { cell_count: 14, lanes: 2 }) == [
    "A 0-6> in 0, B 4-6> in 1",
    "<A 7-13 in 0, <B 7-7> in 1, <B 9-9> in 1, <B 11-12 in 1, 8 hides BC, 10 hides BED",
  ]
}

test "two bars that meet at their ends both go on under the count" {
  expect rows_of([item(0, 3), item(3, 5)], Grid { cell_count: 7, lanes: 1 })
    == ["A 0-2> in 0, <B 4-5 in 0, 3 hides AB"]
}

test "an item that's crowded on all its days has no segment" {
  expect rows_of([item(0, 6), item(2, 3)], Grid { cell_count: 7, lanes: 1 })
    == ["A 0-1> in 0, <A 4-6 in 0, 2 hides AB, 3 hides AB"]
}

test "each segment passes over a blank cell, but doesn't end on one" {
  items = [item(0, 6), item(4, 4)]
  grid = Grid { cell_count: 7, lanes: 1, hidden_cells: [1, 3] }
  expect rows_of(items, grid) == ["A 0-2> in 0, <A 5-6 in 0, 4 hides AB"]
  expect columns_of(items, grid) == [(0, 3), (5, 2)]
}

test "items that meet only in a hidden column don't break each other" {
  items = [item(0, 6), item(3, 3), item(5, 5)]
  grid = Grid { cell_count: 7, lanes: 1, hidden_columns: [1, 3] }
  expect rows_of(items, grid) == ["A 0-4> in 0, <A 6-6 in 0, 5 hides AC"]
  expect columns_of(items, grid) == [(0, 3), (4, 1)]
}

test "a broken bar stays in the last lane, even where a higher one is free" {
  items = [item(0, 2), item(4, 6), item(2, 3), item(3, 4)]
  expect rows_of(items, Grid { cell_count: 7, lanes: 2 })
    == ["A 0-2 in 0, B 4-6 in 0, C 2-2> in 1, <D 4-4 in 1, 3 hides CD"]
}

test "a count can stand under lanes that are only taken on another day" {
  items = [item(0, 7), item(0, 7), item(7, 13), item(7, 13)]
  expect rows_of(items, Grid { cell_count: 14, lanes: 3 }) == [
    "A 0-6> in 0, B 0-6> in 1",
    "<A 7-7 in 0, <B 7-7 in 1, 7 hides CD, 8 hides CD, 9 hides CD, 10 hides CD, 11 hides CD, "
      + "12 hides CD, 13 hides CD",
  ]
}

test "a bar in the last lane is only counted on the day that's crowded" {
  items = [item(0, 7), item(1, 5), item(2, 2), item(0, 0)]
  grid = Grid { cell_count: 8, cells_per_row: 4, lanes: 2 }
  expect picture(items, grid) == """
    | a  a  a  a>|
    | d  b>+2 <b>|
    |<a  a  a  a |
    |<b  b  .  . |
    """
  expect lay_out(items, grid).rows[0].cells.map(cell => cell.hidden) == [[], [], [1, 2], []]
}

test "one appointment hides just one day of a trip that's in the last lane" {
  expect picture([item(0, 8), item(3, 3)], Grid { cell_count: 7, lanes: 1 })
    == "| a  a  a>+2 <a  a  a>|"
  expect picture([item(0, 8), item(3, 3), item(0, 13)], Grid { cell_count: 7, lanes: 2 }) == """
    | c  c  c  c  c  c  c>|
    | a  a  a>+2 <a  a  a>|
    """
}
