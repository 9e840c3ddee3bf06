// Shows that counting the demand for each position finds the spans that have a rival.

part of lanes

spec fn waits_at(spans: [Span], lanes: [Int?], i: Int, at: Int) -> Bool {
  0 <= i < spans.size and i < lanes.size and lanes[i] is none and spans[i].holds(at)
}

// How many of the first n spans are waiting for the position.
spec fn waiting_at(spans: [Span], lanes: [Int?], at: Int, n: Int) -> Int {
  claim 0 <= result <= max(n, 0)
  claim (result == 0) == every i in 0..n { not waits_at(spans, lanes, i, at) }

  if n <= 0 { return 0 }
  waiting_at(spans, lanes, at, n - 1) + Int(waits_at(spans, lanes, n - 1, at))
}

proof fn rival_shows_in_demand(spans: [Span], lanes: [Int?], demand: [Int], i: Int) {
  require lanes.size == spans.size and 0 <= i < spans.size and lanes[i] is none
  require spans[i].end <= demand.size
  require every at in 0..demand.size { demand[at] == waiting_at(spans, lanes, at, spans.size) }

  claim has_rival(spans, lanes, i) == any at in spans[i].start..spans[i].end { demand[at] != 1 }

  prove every j in 0..spans.size {
    if j != i and lanes[j] is none and spans[i].meets(spans[j]) {
      waits_at(spans, lanes, j, max(spans[i].start, spans[j].start))
        and demand[max(spans[i].start, spans[j].start)] != 1
    }
  }
}
