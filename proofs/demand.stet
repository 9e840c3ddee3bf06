// Shows that counting the demand for each position finds those that are crowded.

part of lanes

// How many of the first n spans are waiting for the position.
spec fn waiting_at(spans: [Span], lanes: [Int?], at: Int, n: Int) -> Int {
  claim 0 <= result <= max(n, 0)
  claim (result == 0) == every i in 0..n { not waits_at(spans, lanes, i, at) }

  if n <= 0 { return 0 }
  waiting_at(spans, lanes, at, n - 1) + Int(waits_at(spans, lanes, n - 1, at))
}

proof fn rivals_show_in_demand(spans: [Span], lanes: [Int?], at: Int, n: Int) {
  claim (waiting_at(spans, lanes, at, n) >= 2) == any i in 0..n {
    waits_at(spans, lanes, i, at) and any j in 0..i { waits_at(spans, lanes, j, at) }
  }

  if n > 0 { rivals_show_in_demand(spans, lanes, at, n - 1) }
}
