// Why one pass from the far ends gives each span the sum of the houses beyond it.
part of loads

// Whether a load at `end` has been counted in `span`, once the spans from `done` on have passed
// their totals upstream.
spec fn has_reached(spans: [Span], span: Int, end: Int, done: Int) -> Bool {
  decreases end
  claim if result { span <= end }
  claim if done <= 0 { result == feeds(spans, span, end) }

  if not 0 <= end < spans.size { return false }
  if span == end { return true }
  end >= done
    and spans[end].upstream is some(upstream)
    and upstream < end
    and has_reached(spans, span, upstream, done)
}

spec fn gathered(spans: [Span], houses: [House], span: Int, phase: Phase, done: Int) -> Int {
  houses.sum(house => if has_reached(spans, span, house.span, done) {
    house.watts_on(phase)
  } else {
    0
  })
}

// When span `at` passes its total on, just its own houses arrive, and none was there before.
proof fn one_load_passed_on(spans: [Span], span: Int, end: Int, at: Int) {
  require 0 <= at < spans.size

  spec arrives = spans[at].upstream is some(upstream)
    and upstream == span
    and span < at
    and has_reached(spans, at, end, at + 1)
  claim has_reached(spans, span, end, at) == (has_reached(spans, span, end, at + 1) or arrives)
  claim not (has_reached(spans, span, end, at + 1) and arrives)

  decreases end

  if 0 <= end < spans.size and spans[end].upstream is some(upstream) and upstream < end {
    one_load_passed_on(spans, span, upstream, at)
  }
}

proof fn passing_on(spans: [Span], houses: [House], span: Int, phase: Phase, at: Int) {
  require 0 <= at < spans.size
  require if spans[at].upstream is some(upstream) { upstream < at }
  claim gathered(spans, houses, span, phase, at)
    == gathered(spans, houses, span, phase, at + 1)
      + if spans[at].upstream is some(upstream) and upstream == span {
        gathered(spans, houses, at, phase, at + 1)
      } else {
        0
      }

  decreases houses.size

  if houses.last() is some(house) {
    passing_on(spans, houses[..houses.size - 1], span, phase, at)
    one_load_passed_on(spans, span, house.span, at)
  }
}
