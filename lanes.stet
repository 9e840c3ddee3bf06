// Shares out the lanes of one row. It knows nothing of items or days, only of spans that each want
// a run of positions.

part proofs/demand, proofs/filling, proofs/twins

// The positions from start up to, but not including, end.
pub data Span { start: Size, end: Size } where start < end

// Twins are spans that are equal. `firsts` has the index of the first of each set of twins, in
// order, and `next` has the index of each span's next twin.
data Twins { firsts: List<Int>, next: List<Int?> }

// Returns each span's lane, from 0, or none for a span that's left waiting because no lane has room
// for all of it. Earlier spans get the first choice. The first `leaders` of them go ahead however
// short they are, so a leader may lie inside one of the rest.
pub fn assign(spans: [Span], leaders: Int, width: Size, lane_count: Int) -> List<Int?> {
  proved require lane_count >= 0, every span in spans { span.end <= width }
  proved require only_leaders_lie_inside(spans, leaders)

  claim are_fair(spans, result, lane_count)

  var lanes = List<Int?>.filled(spans.size, none), latest_lane = List.filled(width, -1)

  // Of twins that are waiting, only the first could get a lane, so the others aren't tried. That
  // leaves at most 28 contenders in a row of seven, however many spans there are.
  twins = find_twins(spans)
  var contenders = copy twins.firsts
  for lane in 0..lane_count {
    // The lanes above this one have been given out fairly.
    invariant lanes.size == spans.size and are_below(lanes, lane) and never_collide(spans, lanes)

    // Whatever still waits was blocked from all of them, and has a contender to stand for it.
    invariant keeps_turns(spans, lanes, lane) and are_contenders(contenders, spans, lanes)

    if contenders.is_empty() { break }
    spec before = lanes
    fill_lane(spans, leaders, contenders, lane, edit latest_lane, edit lanes)
    heirs = next_contenders(contenders, twins, lanes)
    proof heirs_are_contenders(heirs, contenders, twins, spans, before, lanes, lane)
    contenders = heirs
  }

  lanes
}

fn find_twins(spans: [Span]) -> Twins {
  claim are_contenders(result.firsts, spans, List<Int?>.filled(spans.size, none))
  claim are_linked(result, spans)

  var earliest = Map<Span, Int>(), next = List<Int?>.filled(spans.size, none)
  for index, span in reverse spans {
    invariant next.size == spans.size
    invariant every any_span: Span { is_next_twin(earliest.get(any_span), spans, any_span, index) }
    invariant every i in index..spans.size { is_next_twin(next[i], spans, spans[i], i + 1) }

    next[index] = earliest.put(span, index)
  }

  Twins { firsts: earliest.values().sorted(), next }
}

// A contender that has got a lane gives its turn to its next twin.
fn next_contenders(contenders: [Int], twins: Twins, lanes: [Int?]) -> List<Int> {
  proved require twins.next.size == lanes.size, every i in contenders { 0 <= i < lanes.size }

  claim are_ascending(result) and take_over_from(result, contenders, twins, lanes)

  contenders
    .filter_map(index => if lanes[index] is none { index } else { twins.next[index] })
    .sorted()
}

// Offers the lane to the contenders that are leaders, and then to the rest. For each position,
// latest_lane has the lane that was last given out there.
fn fill_lane(
  spans: [Span],
  leaders: Int,
  contenders: [Int],
  lane: Int,
  edit latest_lane: [Int],
  edit lanes: [Int?],
) {
  proved require contenders.size > 0 and are_contenders(contenders, spans, lanes)
  proved require only_leaders_lie_inside(spans, leaders)
  proved require lane >= 0 and are_below(lanes, lane) and never_collide(spans, lanes)
  proved require every span in spans { span.end <= latest_lane.size }
  proved require every latest in latest_lane { latest < lane }

  claim are_below(lanes, lane + 1) and never_collide(spans, lanes)
  claim only_adds(old lanes, lanes, lane, contenders)
  claim every latest in latest_lane { latest <= lane }
  claim every i in 0..spans.size {
    if lanes[i] is none { is_blocked(spans, lanes, i, lane) }
  }

  // Most lanes are only wanted by one group, which saves finding the leaders' starts.
  if contenders[0] >= leaders or contenders[contenders.size - 1] < leaders {
    offer_lane(spans, contenders, [], lane, edit latest_lane, edit lanes)
    return
  }

  split = contenders.partition_point(index => index < leaders)
  offer_lane(spans, contenders[..split], [], lane, edit latest_lane, edit lanes)
  leader_starts = starts_in_lane(spans, contenders[..split], lanes, lane)
  offer_lane(spans, contenders[split..], leader_starts, lane, edit latest_lane, edit lanes)
}

// Gives the lane to each of the group in turn, if there's room for it. A span that's in its way
// either holds one of its ends, or lies inside it and begins at one of the `obstacles`.
fn offer_lane(
  spans: [Span],
  group: [Int],
  obstacles: [Int],
  lane: Int,
  edit latest_lane: [Int],
  edit lanes: [Int?],
) {
  proved require is_filling(spans, lanes, latest_lane, lane) and are_next(group, lanes, lane)
  proved require are_obstacles(obstacles, group, spans, lanes, lane)

  claim is_filling(spans, lanes, latest_lane, lane)
  claim have_chosen(group, spans, old lanes, lanes, lane)

  for turn, index in group {
    invariant is_filling(spans, lanes, latest_lane, lane)

    // Each span that's had its turn either got the lane, or meets an earlier one that did.
    invariant have_chosen(group[..turn], spans, old lanes, lanes, lane)

    span = spans[index]
    if latest_lane[span.start] == lane or latest_lane[span.end - 1] == lane { continue }
    if span.holds_any(obstacles) { continue }
    lanes[index] = lane
    for position in span.start..span.end { latest_lane[position] = lane }
  }
}

// Where those of the group that have the lane start, from left to right.
fn starts_in_lane(spans: [Span], group: [Int], lanes: [Int?], lane: Int) -> List<Int> {
  proved require lanes.size == spans.size, every i in group { 0 <= i < spans.size }

  claim are_ascending(result) and are_starts_of(result, group, spans, lanes, lane)

  var starts = List<Int>()
  for index in group {
    if lanes[index] == lane { starts.push(spans[index].start) }
  }

  starts.sort()
  starts
}

// It searches the positions, since walking a long span for each lane would be far slower.
fn Span.holds_any(self, positions: [Int]) -> Bool {
  proved require are_ascending(positions)

  claim result == any position in positions { @holds(position) }

  positions.get(positions.partition_point(position => position < @start)) is some(next)
    and next < @end
}

// For each position, whether two or more waiting spans want it.
pub fn find_crowded(spans: [Span], width: Size, lanes: [Int?]) -> List<Bool> {
  proved require lanes.size == spans.size, every span in spans { span.end <= width }

  claim result.size == width
  claim every position in 0..width { result[position] == is_crowded(spans, lanes, position) }

  demand_of(spans, width, lanes).map(count => count >= 2)
}

// What's left of the span once the crowded positions are taken out, from left to right.
pub fn clear_parts(span: Span, crowded: [Bool]) -> List<Span> {
  proved require span.end <= crowded.size

  claim are_clear_parts(result, span, crowded, span.end)

  var parts = List<Span>(), start = span.start
  for position in span.start..span.end {
    // The parts before start are done, and the next one is clear from there to here.
    invariant span.start <= start <= position and (start == span.start or crowded[start - 1])
    invariant are_clear_parts(parts, span, crowded, start)
    invariant every earlier in start..position { not crowded[earlier] }

    if not crowded[position] { continue }
    if start < position { parts.push(Span { start, end: position }) }
    start = position + 1
  }

  if start < span.end { parts.push(Span { start, end: span.end }) }
  parts
}

// How many waiting spans want each position.
fn demand_of(spans: [Span], width: Size, lanes: [Int?]) -> List<Int> {
  proved require lanes.size == spans.size, every span in spans { span.end <= width }

  claim result.size == width
  claim every position in 0..width {
    result[position] == waiting_at(spans, lanes, position, spans.size)
  }

  var demand = List.filled(width, 0)
  for index, span in spans {
    // The counts cover the spans before this one.
    invariant every position in 0..width {
      demand[position] == waiting_at(spans, lanes, position, index)
    }

    if lanes[index] is not none { continue }
    for position in span.start..span.end { demand[position] += 1 }
  }

  demand
}

// The terms that the claims above use.

pub spec fn Span.holds(self, position: Int) -> Bool { @start <= position < @end }

pub spec fn Span.meets(self, other: Span) -> Bool { @start < other.end and other.start < @end }

// Whether it's within the other span, and reaches neither of its ends.
pub spec fn Span.lies_inside(self, other: Span) -> Bool {
  other.start < @start and @end < other.end
}

// This says what is_sorted does, but a `proved require` can't call that (see weekbars.stet).
spec fn are_ascending(numbers: [Int]) -> Bool { numbers.sorted((a, b) => a < b) }

pub spec fn are_fair(spans: [Span], lanes: [Int?], lane_count: Int) -> Bool {
  never_collide(spans, lanes)
    and are_below(lanes, lane_count)
    and keeps_turns(spans, lanes, lane_count)
}

pub spec fn are_below(lanes: [Int?], limit: Int) -> Bool {
  every each in lanes {
    if each is some(lane) { 0 <= lane < limit }
  }
}

pub spec fn never_collide(spans: [Span], lanes: [Int?]) -> Bool {
  lanes.size == spans.size and every i in 0..spans.size {
    every j in 0..spans.size {
      if i != j and lanes[i] is not none and lanes[i] == lanes[j] { not spans[i].meets(spans[j]) }
    }
  }
}

pub spec fn waits_at(spans: [Span], lanes: [Int?], i: Int, position: Int) -> Bool {
  0 <= i < spans.size and i < lanes.size and lanes[i] is none and spans[i].holds(position)
}

// Whether two different spans are waiting for the position.
pub spec fn is_crowded(spans: [Span], lanes: [Int?], position: Int) -> Bool {
  any i in 0..spans.size {
    waits_at(spans, lanes, i, position) and any j in 0..i { waits_at(spans, lanes, j, position) }
  }
}

// Whether this is a stretch of the whole that has no crowded position, and couldn't be longer.
pub spec fn Span.is_clear_part_of(self, whole: Span, crowded: [Bool]) -> Bool {
  whole.start <= @start
    and @end <= whole.end <= crowded.size
    and (@start == whole.start or crowded[@start - 1])
    and (@end == whole.end or crowded[@end])
    and every position in @start..@end { not crowded[position] }
}

// Whether these are all the span's clear parts before the position `end`, from left to right.
pub spec fn are_clear_parts(parts: [Span], span: Span, crowded: [Bool], end: Int) -> Bool {
  end <= crowded.size
    and (every clear in parts { clear.is_clear_part_of(span, crowded) and clear.end <= end })
    and (every i in 0..parts.size {
      every j in 0..i { parts[j].end <= parts[i].start }
    })
    and every position in span.start..end {
      crowded[position] or any clear in parts { clear.holds(position) }
    }
}

// Whether span i meets an earlier span that has the lane.
pub spec fn is_blocked(spans: [Span], lanes: [Int?], i: Int, lane: Int) -> Bool {
  lanes.size == spans.size and 0 <= i < spans.size and any j in 0..i {
    lanes[j] is some(held) and held == lane and spans[i].meets(spans[j])
  }
}

// Whether each span was blocked from all the lanes above its own, or above limit if it has none.
pub spec fn keeps_turns(spans: [Span], lanes: [Int?], limit: Int) -> Bool {
  every i in 0..lanes.size {
    every lane in 0..(lanes[i] else limit) { is_blocked(spans, lanes, i, lane) }
  }
}

// Whether a span only lies inside a later one if it's a leader and the later one isn't.
pub spec fn only_leaders_lie_inside(spans: [Span], leaders: Int) -> Bool {
  every i, span in spans {
    every j in 0..i {
      if spans[j].lies_inside(span) { j < leaders <= i }
    }
  }
}
