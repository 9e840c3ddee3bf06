fn spans_of(ends: [(Size, Size)]) -> List<Span> { ends.map(((start, end)) => Span { start, end }) }

// Assigns lanes in a row of seven to spans that are written as (start, end).
fn lanes_of(spans: [(Size, Size)], lane_count: Int, leaders: Int = 0) -> List<Int?> {
  assign(spans_of(spans), leaders, 7, lane_count)
}

// The positions that are crowded once this many lanes have been given out.
fn crowded_of(spans: [(Size, Size)], lane_count: Int) -> List<Int> {
  crowded = find_crowded(spans_of(spans), 7, lanes_of(spans, lane_count))
  List.filled_by(7, position => position).filter(position => crowded[position])
}

test "each span takes the first lane that has room for all of it" {
  expect lanes_of([(0, 4), (3, 6), (4, 7), (0, 3), (3, 4)], 4) == [0, 1, 0, 1, 2]
}

test "a position that's exactly full hides nothing" {
  expect lanes_of([(0, 1), (0, 1), (0, 1)], 3) == [0, 1, 2]
  expect crowded_of([(0, 1), (0, 1), (0, 1)], 2).is_empty()
}

test "spans wait when the lanes run out, and two that wait for a position crowd it" {
  expect lanes_of([(0, 1), (0, 1), (0, 1), (0, 1)], 2) == [0, 1, none, none]
  expect crowded_of([(0, 1), (0, 1), (0, 1), (0, 1)], 2) == [0]
  expect crowded_of([(0, 1), (0, 1), (1, 2)], 0) == [0]
}

test "only the positions where waiting spans meet are crowded" {
  expect lanes_of([(0, 7), (0, 4), (0, 1), (3, 4), (4, 5)], 1) == [0, none, none, none, none]
  expect crowded_of([(0, 7), (0, 4), (0, 1), (3, 4), (4, 5)], 1) == [0, 3]
}

test "a span is broken around its crowded positions" {
  crowded = [true, false, false, true, true, false, false]
  expect clear_parts(Span { start: 0, end: 7 }, crowded) == spans_of([(1, 3), (5, 7)])
  expect clear_parts(Span { start: 2, end: 4 }, crowded) == spans_of([(2, 3)])
  expect clear_parts(Span { start: 5, end: 6 }, crowded) == spans_of([(5, 6)])
  expect clear_parts(Span { start: 3, end: 5 }, crowded).is_empty()
}

test "lanes that nothing needs cost nothing" {
  expect lanes_of([(0, 2), (1, 3)], Int.max_value()) == [0, 1]
  expect lanes_of([], Int.max_value()).is_empty()
}

test "a leader keeps a longer span out of its lane, even from the middle of it" {
  expect lanes_of([(3, 4), (0, 7), (0, 3), (4, 7)], 2, leaders: 1) == [0, 1, 0, 0]
}

test "the rest fit between leaders that chose in any order" {
  spans: List<(Size, Size)> = [(5, 6), (1, 2), (3, 4), (0, 3), (2, 5), (4, 7), (2, 3), (6, 7)]
  expect lanes_of(spans, 1, leaders: 3) == [0, 0, 0, none, none, none, 0, 0]
}

test "a leader is only in the way in its own lane, and its twin needn't be a leader" {
  expect lanes_of([(0, 4), (3, 5), (4, 7), (2, 6), (3, 5)], 9, leaders: 2) == [0, 1, 0, 2, 3]
}
