// Counts the demand for each position, which is how the crowded ones are found.

part of lanes

// How many of the first n spans are waiting for the position.
spec fn waiting_at(spans: [Span], lanes: [Int?], position: Int, n: Int) -> Int {
  claim 0 <= result <= max(n, 0)
  claim (result == 0) == every i in 0..n { not waits_at(spans, lanes, i, position) }

  if n <= 0 { return 0 }
  waiting_at(spans, lanes, position, n - 1) + Int(waits_at(spans, lanes, n - 1, position))
}
