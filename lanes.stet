// Shares out the lanes of one row. It knows nothing of items or days, only of spans that each want
// a run of positions.

// The positions from start up to, but not including, end.
pub data Span { start: Size, end: Size } where start < end

// Returns each span's lane, from 0, or none for a span that has to be hidden. Earlier spans get
// the first choice. The last lane stays empty wherever a span is hidden, to make room for a count.
pub fn assign(spans: [Span], width: Size, lane_count: Int) -> List<Int?> {
  require lane_count >= 1, every span in spans { span.end <= width }

  last_lane = lane_count - 1
  var lanes = List<Int?>.filled(spans.size, none)
  for lane in 0..last_lane {
    if lanes.all(each => each is not none) { break }
    fill_lane(spans, width, lane, edit lanes)
  }

  fill_last_lane(spans, width, last_lane, edit lanes)
  lanes
}

// Gives the lane to each span that's still waiting, in turn, if there's room for it.
fn fill_lane(spans: [Span], width: Size, lane: Int, edit lanes: [Int?]) {
  var is_taken = List.filled(width, false)
  for index, span in spans {
    if lanes[index] is not none or is_taken[span.start..span.end].has(true) { continue }
    lanes[index] = lane
    for at in span.start..span.end { is_taken[at] = true }
  }
}

// Where two waiting spans meet, one has to be hidden, and its count then takes the lane from the
// other. So the last lane only goes to a span that no other waiting span meets.
fn fill_last_lane(spans: [Span], width: Size, lane: Int, edit lanes: [Int?]) {
  var demand = List.filled(width, 0)
  for index, span in spans {
    if lanes[index] is not none { continue }
    for at in span.start..span.end { demand[at] += 1 }
  }

  for index, span in spans {
    if lanes[index] is none and demand[span.start..span.end].all(count => count == 1) {
      lanes[index] = lane
    }
  }
}
