// Gathers the badly protected spans into one problem of each kind for each fuse.
import ./estimates { loops_in }
import ./limits { Limits }
import ./loads { span_loads, watts_beyond }
import ./network { Network, Phase, feeding_carries_on, feeds }
import ./overloads { draws_more_than, exceeds_rating }
import ./protection {
  Fuse, Protection, fuse_of, is_fault_missed, is_wire_exceeded, span_protection, wire_rating,
}
import ./routes { Route, is_route_to, sum_along }

// A fuse that wouldn't notice a fault at the end of `spans` spans.
pub data BlindFuse {
  fuse: Fuse,
  spans: Size,
  farthest: Size,  // The one of those with the most resistance on the way to its end.
  route: Route,    // That resistance.
  first: Size,     // The first of those on the way to `farthest`.
}

pub data OversizedFuse { fuse: Fuse, thinnest: Size }
pub data UndersizedFuse { fuse: Fuse, phase: Phase, watts: Size }

// Each list is in the order of the fuses' spans.
pub data FuseProblems {
  unfused: List<Size> = [],  // Spans that leave the generator with no fuse.
  blind: List<BlindFuse> = [],
  oversized: List<OversizedFuse> = [],
  undersized: List<UndersizedFuse> = [],
}

pub spec fn starts_unfused(network: Network, span: Int) -> Bool {
  0 <= span < network.spans.size
    and network.spans[span].upstream is none
    and network.spans[span].fuse is none
}

// Every span without protection is on a line that leaves the generator with no fuse.
fn unfused_lines(network: Network) -> List<Size> {
  claim every line in result { starts_unfused(network, line) }
  claim every end in 0..network.spans.size {
    if fuse_of(network, end) is none { result.any(line => feeds(network.spans, line, end)) }
  }

  var lines = List<Size>()
  for at, span in network.spans {
    if span.upstream is none and span.fuse is none { lines.push(at) }
  }

  lines
}

// Whether `fuse` is the one that guards span `end`, and would miss a fault there.
pub spec fn misses(network: Network, limits: Limits, fuse: Fuse, end: Int) -> Bool {
  fuse_of(network, end) == fuse and is_fault_missed(network, limits, end)
}

spec fn miss_count(network: Network, limits: Limits, fuse: Fuse, done: Int) -> Int {
  claim result == 0 or any end in 0..done { misses(network, limits, fuse, end) }

  if done <= 0 { return 0 }
  miss_count(network, limits, fuse, done - 1) + Int(misses(network, limits, fuse, done - 1))
}

// Whether `blind` has the farthest and the number of the faults that its fuse misses, among the
// first `done` spans.
spec fn sums_up_misses(network: Network, limits: Limits, blind: BlindFuse, done: Int) -> Bool {
  misses(network, limits, blind.fuse, blind.farthest)
    and is_route_to(network.spans, loops_in(network), blind.route, blind.farthest)
    and blind.spans == miss_count(network, limits, blind.fuse, done)
    and every end in 0..done {
      if misses(network, limits, blind.fuse, end) {
        sum_along(network.spans, loops_in(network), end) <= blind.route.total
      }
    }
}

pub spec fn is_true_blind(network: Network, limits: Limits, blind: BlindFuse) -> Bool {
  sums_up_misses(network, limits, blind, network.spans.size)
    and feeds(network.spans, blind.first, blind.farthest)
}

fn blind_fuses(network: Network, limits: Limits) -> List<BlindFuse> {
  claim every blind in result { is_true_blind(network, limits, blind) }
  claim every end in 0..network.spans.size {
    if is_fault_missed(network, limits, end) {
      result.any(blind => fuse_of(network, end) == blind.fuse)
    }
  }

  protection = span_protection(network, limits)
  var by_fuse = Map<Size, BlindFuse>()
  for at, entry in protection {
    invariant every span, blind in by_fuse { blind.fuse.span == span }
    invariant every end in 0..at {
      if is_fault_missed(network, limits, end) and fuse_of(network, end) is some(fuse) {
        by_fuse.get(fuse.span)?.fuse == fuse
      }
    }

    invariant every _, blind in by_fuse { sums_up_misses(network, limits, blind, at) }

    found = entry else continue
    if not found.misses_fault { continue }
    prove if not by_fuse.has(found.fuse.span) { miss_count(network, limits, found.fuse, at) == 0 }
    prove if by_fuse.get(found.fuse.span) is some(known) { known.fuse == found.fuse }
    edit blind = by_fuse.get_or_insert(found.fuse.span, BlindFuse {
      fuse: found.fuse,
      spans: 0,
      farthest: at,
      route: found.route,
      first: at,
    })

    blind.spans += 1
    if found.route.total > blind.route.total {
      blind.farthest = at
      blind.route = found.route
    }
  }

  fuses = by_fuse.values().sorted_by(blind => blind.fuse.span)
  prove every end in 0..network.spans.size {
    if is_fault_missed(network, limits, end) {
      fuses.any(blind => fuse_of(network, end) == blind.fuse)
    }
  }

  fuses.map(blind => BlindFuse { ..blind, first: first_missed(network, protection, blind) })
}

fn first_missed(network: Network, protection: [Protection?], blind: BlindFuse) -> Size {
  require blind.farthest < network.spans.size
  claim feeds(network.spans, result, blind.farthest)

  var first = blind.farthest
  while first != blind.fuse.span
      and network.spans[first].upstream is some(upstream)
      and protection[upstream]?.misses_fault == true {
    proof feeding_carries_on(network.spans, upstream, first, blind.farthest)
    first = upstream
  }

  first
}

pub spec fn is_true_oversized(network: Network, oversized: OversizedFuse) -> Bool {
  is_wire_exceeded(network, oversized.thinnest)
    and fuse_of(network, oversized.thinnest) == oversized.fuse
    and every end in 0..network.spans.size {
      if fuse_of(network, end) == oversized.fuse {
        wire_rating(network.spans[oversized.thinnest]) <= wire_rating(network.spans[end])
      }
    }
}

fn oversized_fuses(network: Network, limits: Limits) -> List<OversizedFuse> {
  claim every oversized in result { is_true_oversized(network, oversized) }
  claim every end in 0..network.spans.size {
    if is_wire_exceeded(network, end) {
      result.any(oversized => fuse_of(network, end) == oversized.fuse)
    }
  }

  var by_fuse = Map<Size, OversizedFuse>()
  for at, entry in span_protection(network, limits) {
    invariant every span, oversized in by_fuse {
      oversized.fuse.span == span
        and is_wire_exceeded(network, oversized.thinnest)
        and fuse_of(network, oversized.thinnest) == oversized.fuse
    }

    invariant every end in 0..at {
      if is_wire_exceeded(network, end) and fuse_of(network, end) is some(fuse) {
        by_fuse.get(fuse.span) is some(oversized)
          and oversized.fuse == fuse
          and wire_rating(network.spans[oversized.thinnest]) <= wire_rating(network.spans[end])
      }
    }

    found = entry else continue
    if not found.exceeds_wire { continue }
    edit oversized =
      by_fuse.get_or_insert(found.fuse.span, OversizedFuse { fuse: found.fuse, thinnest: at })
    if wire_rating(network.spans[at]) < wire_rating(network.spans[oversized.thinnest]) {
      oversized.thinnest = at
    }
  }

  by_fuse.values().sorted_by(oversized => oversized.fuse.span)
}

// Whether a span starts at a fuse that the evening load on `phase` would blow.
pub spec fn would_blow(network: Network, span: Int, phase: Phase) -> Bool {
  if not 0 <= span < network.spans.size { return false }
  watts = watts_beyond(network.spans, network.houses, span, phase)
  network.spans[span].fuse is some(amps) and exceeds_rating(network.generator, watts, amps)
}

pub spec fn is_true_undersized(network: Network, undersized: UndersizedFuse) -> Bool {
  span = undersized.fuse.span
  would_blow(network, span, undersized.phase)
    and network.spans[span].fuse == undersized.fuse.amps
    and undersized.watts == watts_beyond(network.spans, network.houses, span, undersized.phase)
    and every phase: Phase {
      watts_beyond(network.spans, network.houses, span, phase) <= undersized.watts
    }
}

fn undersized_fuses(network: Network) -> List<UndersizedFuse> {
  claim every undersized in result { is_true_undersized(network, undersized) }
  claim every span in 0..network.spans.size {
    every phase: Phase {
      if would_blow(network, span, phase) { result.any(undersized => undersized.fuse.span == span) }
    }
  }

  var fuses = List<UndersizedFuse>()
  for at, load in span_loads(network) {
    amps = network.spans[at].fuse else continue
    phase = load.largest_phase()
    if draws_more_than(load.on(phase), network.generator.volts, amps) {
      fuses.push(UndersizedFuse { fuse: Fuse { span: at, amps }, phase, watts: load.on(phase) })
    }
  }

  fuses
}

pub fn fuse_problems(network: Network, limits: Limits) -> FuseProblems {
  FuseProblems {
    unfused: unfused_lines(network),
    blind: blind_fuses(network, limits),
    oversized: oversized_fuses(network, limits),
    undersized: undersized_fuses(network),
  }
}
