// Shows that a lane goes to just those contenders that meet no earlier span in it.

part of lanes

// Whether the only change is that some waiting contenders got the lane.
spec fn only_adds(before: [Int?], after: [Int?], lane: Int, contenders: [Int]) -> Bool {
  after.size == before.size and every i in 0..before.size {
    after[i] == before[i] or (before[i] is none and after[i] == lane and contenders.has(i))
  }
}

// Whether this is the latest lane, no spans collide, and latest_lane has this lane at just the
// positions that it has filled.
spec fn is_filling(spans: [Span], lanes: [Int?], latest_lane: [Int], lane: Int) -> Bool {
  lane >= 0
    and are_below(lanes, lane + 1)
    and never_collide(spans, lanes)
    and (every span in spans { span.end <= latest_lane.size })
    and (every latest in latest_lane { latest <= lane })
    and (every i in 0..spans.size {
      if lanes[i] == lane {
        every position in spans[i].start..spans[i].end { latest_lane[position] == lane }
      }
    })
    and every position in 0..latest_lane.size {
      if latest_lane[position] == lane {
        any i in 0..spans.size { lanes[i] == lane and spans[i].holds(position) }
      }
    }
}

// Whether the group's spans are waiting, in order, and come after all those that have the lane.
spec fn are_next(group: [Int], lanes: [Int?], lane: Int) -> Bool {
  are_ascending(group) and every index in group {
    0 <= index < lanes.size and lanes[index] is none and every i in 0..lanes.size {
      if lanes[i] == lane { i < index }
    }
  }
}

// Whether each of the group either got the lane or was blocked from it, and nothing else changed.
spec fn have_chosen(group: [Int], spans: [Span], before: [Int?], after: [Int?], lane: Int) -> Bool {
  only_adds(before, after, lane, group) and every i in group {
    0 <= i < after.size and if after[i] is none { is_blocked(spans, after, i, lane) }
  }
}

spec fn are_starts_of(
  starts: [Int],
  group: [Int],
  spans: [Span],
  lanes: [Int?],
  lane: Int,
) -> Bool {
  lanes.size == spans.size
    and (every i in group {
      0 <= i < spans.size and if lanes[i] == lane { starts.has(spans[i].start) }
    })
    and every start in starts {
      any i in group { lanes[i] == lane and spans[i].start == start }
    }
}

// Whether these are the starts of just the spans that have the lane, and none of the group lies
// inside a later one. So a span can only be in another's way at one of its ends, or at an obstacle.
spec fn are_obstacles(
  starts: [Int],
  group: [Int],
  spans: [Span],
  lanes: [Int?],
  lane: Int,
) -> Bool {
  lanes.size == spans.size
    and are_ascending(starts)
    and (every i in 0..spans.size {
      if lanes[i] == lane { starts.has(spans[i].start) }
    })
    and (every start in starts {
      any i in 0..spans.size { lanes[i] == lane and spans[i].start == start }
    })
    and every i in group {
      every j in group {
        0 <= i < spans.size and if 0 <= j < i { not spans[j].lies_inside(spans[i]) }
      }
    }
}
