// Shows that the contenders are always the first waiting span of each set of twins.

part of lanes

// Whether these are, in order, the waiting spans that have no twin waiting before them.
spec fn are_contenders(contenders: [Int], spans: [Span], lanes: [Int?]) -> Bool {
  lanes.size == spans.size
    and are_ascending(contenders)
    and (every first in contenders {
      0 <= first < spans.size and every i in 0..spans.size {
        if spans[i] == spans[first] { (lanes[i] is none) == (i >= first) }
      }
    })
    and every i in 0..spans.size {
      if lanes[i] is none {
        any first in contenders { spans[first] == spans[i] }
      }
    }
}

// Whether found is the first index, counting from `from`, at which this span occurs.
spec fn is_next_twin(found: Int?, spans: [Span], span: Span, from: Int) -> Bool {
  (if found is some(index) { 0 <= from <= index < spans.size and spans[index] == span })
    and every i in 0..spans.size {
      if from <= i < (found else spans.size) { spans[i] != span }
    }
}

spec fn are_linked(twins: Twins, spans: [Span]) -> Bool {
  twins.next.size == spans.size
    and every i in 0..spans.size { is_next_twin(twins.next[i], spans, spans[i], i + 1) }
}

// The span that has this contender's turn once a lane has been given out.
spec fn heir_of(index: Int, twins: Twins, lanes: [Int?]) -> Int? {
  if not (0 <= index < lanes.size and index < twins.next.size) { return none }
  if lanes[index] is none { index } else { twins.next[index] }
}

spec fn take_over_from(heirs: [Int], contenders: [Int], twins: Twins, lanes: [Int?]) -> Bool {
  (every heir in heirs {
    any index in contenders { heir_of(index, twins, lanes) == heir }
  })
    and every index in contenders {
      if heir_of(index, twins, lanes) is some(heir) { heirs.has(heir) }
    }
}

proof fn heirs_are_contenders(
  heirs: [Int],
  contenders: [Int],
  twins: Twins,
  spans: [Span],
  before: [Int?],
  after: [Int?],
  lane: Int,
) {
  require are_linked(twins, spans) and are_contenders(contenders, spans, before)
  require only_adds(before, after, lane, contenders)
  require are_ascending(heirs) and take_over_from(heirs, contenders, twins, after)

  claim are_contenders(heirs, spans, after)

  // A contender is the only one of its twins that can have got the lane.
  prove every first in contenders {
    every i in 0..spans.size {
      if spans[i] == spans[first] and i != first { after[i] == before[i] }
    }
  }
}
