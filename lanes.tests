// Assigns lanes in a row of seven to spans that are written as (start, end).
fn lanes_of(spans: [(Size, Size)], lane_count: Int) -> List<Int?> {
  assign(spans.map(((start, end)) => Span { start, end }), 7, lane_count)
}

test "each span takes the first lane that has room for all of it" {
  expect lanes_of([(0, 4), (3, 6), (4, 7), (0, 3), (3, 4)], 4) == [0, 1, 0, 1, 2]
}

test "a position that's exactly full hides nothing" {
  expect lanes_of([(0, 1), (0, 1), (0, 1)], 3) == [0, 1, 2]
}

test "one span too many also costs the span in the last lane" {
  expect lanes_of([(0, 1), (0, 1), (0, 1), (0, 1)], 3) == [0, 1, none, none]
  expect lanes_of([(0, 1), (0, 1), (1, 2)], 1) == [none, none, 0]
}

test "a hidden span needs the last lane along its whole length" {
  expect lanes_of([(0, 7), (0, 4), (0, 1), (3, 4), (4, 5)], 2) == [0, none, none, none, 1]
}

test "lanes that nothing needs cost nothing" {
  expect lanes_of([(0, 2), (1, 3)], Int.max_value()) == [0, 1]
  expect lanes_of([], Int.max_value()).is_empty()
}
