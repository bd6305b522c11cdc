// Finds uneven phases: by load at the generator, and by voltage along the lines.
//
// Lines aren't judged by load, since the last span of any branch is as uneven as can be, and that
// seldom does harm.
import ./estimates { drop_by, drop_in, drops_in, exceeds_share, share_as_drop, span_drops }
import ./limits { Limits }
import ./loads { Load, total_watts, watts_on }
import ./network { Network, Phase, feeds }
import ./phases { PerPhase }
import ./routes { Route, follow_outward, is_route_to, sum_along }

// How far `low` is below `high` at the end of span `end`.
pub data Gap { end: Size, high: Phase, low: Phase, route: Route }

// The poles whose gap opens most in the same span, which is `widest.route.largest`.
pub data UnevenLine { poles: Size, widest: Gap }

// Three times the furthest that a phase is from the average, which keeps it whole.
pub fn triple_deviation(load: Load) -> Int {
  total = total_watts(load)
  max(3 * load.on(load.largest_phase()) - total, total - 3 * load.on(load.smallest_phase()))
}

// How far the phase that's furthest from the average is beyond its limit, in 3,000ths of a watt.
pub fn excess_imbalance(load: Load, limits: Limits) -> i128 {
  max(i128(triple_deviation(load)) * 1000 - i128(total_watts(load)) * limits.imbalance.units, 0)
}

// Whether a phase's watts are further from a third of `all` than the limit, which is in thousandths
// of that third.
spec fn is_far_from_average(watts: Int, all: Int, limits: Limits) -> Bool {
  (3 * watts - all).abs() * 1000 > limits.imbalance.units * all
}

pub fn is_uneven(load: Load, limits: Limits) -> Bool {
  claim result == [load.a, load.b, load.c].any(
    watts => is_far_from_average(watts, load.a + load.b + load.c, limits)
  )

  // Equal phases, and a village with no load, are never called uneven.
  claim if load.a == load.b == load.c { not result }

  excess_imbalance(load, limits) > 0
}

pub spec fn is_generator_uneven(network: Network, limits: Limits) -> Bool {
  all = watts_on(network, :a) + watts_on(network, :b) + watts_on(network, :c)
  any phase: Phase { is_far_from_average(watts_on(network, phase), all, limits) }
}

// How much further each span takes `low` below `high`.
spec fn widening_in(network: Network, high: Phase, low: Phase) -> [Int] {
  range_list(0, network.spans.size)
    .map(span => drop_in(network, span, low) - drop_in(network, span, high))
}

pub spec fn gap_at(network: Network, end: Int, high: Phase, low: Phase) -> Int {
  drop_by(network, end, low) - drop_by(network, end, high)
}

pub spec fn is_gap_wide(
  network: Network,
  limits: Limits,
  end: Int,
  high: Phase,
  low: Phase,
) -> Bool {
  0 <= end < network.spans.size
    and network.spans[end].phases.has(high)
    and network.spans[end].phases.has(low)
    and exceeds_share(network.generator, gap_at(network, end, high, low), limits.gap)
}

pub spec fn is_true_gap(network: Network, limits: Limits, gap: Gap) -> Bool {
  is_gap_wide(network, limits, gap.end, gap.high, gap.low)
    and gap.route.total == gap_at(network, gap.end, gap.high, gap.low)
    and is_route_to(network.spans, widening_in(network, gap.high, gap.low), gap.route, gap.end)
}

proof fn widenings_add_up(network: Network, end: Int, high: Phase, low: Phase) {
  claim sum_along(network.spans, widening_in(network, high, low), end)
    == gap_at(network, end, high, low)
  decreases end

  if 0 <= end < network.spans.size and network.spans[end].upstream is some(upstream) {
    widenings_add_up(network, upstream, high, low)
  }
}

// For each pole, how far `low` is below `high`, if both reach it and that's over the limit.
fn gaps_between(
  network: Network,
  limits: Limits,
  drops: PerPhase<List<i128>>,
  high: Phase,
  low: Phase,
) -> List<Gap?> {
  proved require every phase: Phase { drops.on(phase) == drops_in(network, phase) }
  claim result.size == network.spans.size
  claim every end in 0..result.size {
    if result[end] is some(gap) {
      (gap.end, gap.high, gap.low) == (end, high, low) and is_true_gap(network, limits, gap)
    } else {
      not is_gap_wide(network, limits, end, high, low)
    }
  }

  allowed = share_as_drop(network.generator, limits.gap)
  widening = List.filled_by(network.spans.size, span => drops.on(low)[span] - drops.on(high)[span])
  prove widening == widening_in(network, high, low)
  routes = follow_outward(network, widening)
  prove every end in 0..routes.size { routes[end].total == gap_at(network, end, high, low) } by {
    widenings_add_up(network, end, high, low)
  }

  List.filled_by(routes.size, end => {
    phases = network.spans[end].phases
    is_wide = phases.has(high) and phases.has(low) and routes[end].total > allowed
    if is_wide { Gap { end, high, low, route: routes[end] } } else { none }
  })
}

// Whether `kept` is at least as wide as the gap between these phases, if that's over the limit.
spec fn covers(
  network: Network,
  limits: Limits,
  kept: Gap?,
  end: Int,
  high: Phase,
  low: Phase,
) -> Bool {
  if is_gap_wide(network, limits, end, high, low) {
    kept is some(gap) and gap.route.total >= gap_at(network, end, high, low)
  } else {
    true
  }
}

const phase_pairs: List<(Phase, Phase)> = [
  (:a, :b),
  (:a, :c),
  (:b, :a),
  (:b, :c),
  (:c, :a),
  (:c, :b),
]

// For each pole, its widest gap between two phases that reach it, if that's over the limit.
fn wide_gaps(network: Network, limits: Limits) -> List<Gap?> {
  claim result.size == network.spans.size
  claim every end in 0..result.size {
    if result[end] is some(gap) { gap.end == end and is_true_gap(network, limits, gap) }
  }

  claim every end in 0..result.size {
    every high: Phase {
      every low: Phase { covers(network, limits, result[end], end, high, low) }
    }
  }

  drops = PerPhase(phase => span_drops(network, phase))
  var gaps: List<Gap?> = List.filled(network.spans.size, none)
  for at, (high, low) in phase_pairs {
    // Each gap that's kept is real, and is at least as wide as those of the pairs tried so far.
    invariant every end in 0..gaps.size {
      if gaps[end] is some(gap) { gap.end == end and is_true_gap(network, limits, gap) }
    }

    invariant every end in 0..gaps.size {
      every pair in 0..at {
        covers(network, limits, gaps[end], end, phase_pairs[pair].0, phase_pairs[pair].1)
      }
    }

    between = gaps_between(network, limits, drops, high, low)
    keep_wider(edit gaps, between)
  }

  prove every high: Phase {
    every low: Phase { high == low or phase_pairs.has((high, low)) }
  }

  gaps
}

fn keep_wider(edit gaps: [Gap?], others: [Gap?]) {
  require gaps.size == others.size
  claim every end in 0..gaps.size { gaps[end] == wider((old gaps)[end], others[end]) }

  for end, other in others {
    if other is not none { gaps[end] = wider(gaps[end], other) }
  }
}

// A tie goes to the first.
fn wider(first: Gap?, second: Gap?) -> Gap? {
  kept = first else return second
  if second is some(gap) and gap.route.total > kept.route.total { gap } else { kept }
}

// Returns them in the order of the spans that they blame.
pub fn uneven_lines(network: Network, limits: Limits) -> List<UnevenLine> {
  claim every line in result { is_true_gap(network, limits, line.widest) }
  claim every end in 0..network.spans.size {
    every high: Phase {
      every low: Phase {
        if is_gap_wide(network, limits, end, high, low) {
          result.any(
            line => feeds(network.spans, line.widest.route.largest, end)
              and line.widest.route.total >= gap_at(network, end, high, low)
          )
        }
      }
    }
  }

  gaps = wide_gaps(network, limits)
  var by_span = Map<Size, UnevenLine>()
  for at, entry in gaps {
    invariant every span, line in by_span {
      line.widest.route.largest == span and is_true_gap(network, limits, line.widest)
    }

    invariant every end in 0..at {
      if gaps[end] is some(gap) {
        by_span.get(gap.route.largest) is some(line) and line.widest.route.total >= gap.route.total
      }
    }

    gap = entry else continue
    edit line = by_span.get_or_insert(gap.route.largest, UnevenLine { poles: 0, widest: gap })
    line.poles += 1
    if gap.route.total > line.widest.route.total { line.widest = gap }
  }

  by_span.values().sorted_by(line => line.widest.route.largest)
}
