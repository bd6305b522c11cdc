// Runs every check, and lists what's wrong in the report's order. Each problem becomes one finding.
part proofs/problems

import ./balance {
  UnevenLine, is_generator_uneven, is_gap_wide, is_true_gap, is_uneven, uneven_lines,
}
import ./dim { DimHouse, blames, dim_groups, is_dim, is_true_group, times_in }
import ./fuses {
  BlindFuse, FuseProblems, OversizedFuse, UndersizedFuse, fuse_problems, is_true_blind,
  is_true_oversized, is_true_undersized, starts_unfused, would_blow,
}
import ./limits { Limits }
import ./loads { Load, generator_load, watts_on }
import ./network { Network, Phase, feeds }
import ./overloads {
  Overload, draws_more_than_a_short, is_beyond_supply, is_overloaded, is_true_overload,
  span_overloads,
}
import ./protection { fuse_of, is_fault_missed, is_wire_exceeded }

pub type Problem =
  | overloaded_generator(phases: List<Phase>, Load)
  | unfused(span: Size)
  | blind(BlindFuse)
  | oversized(OversizedFuse)
  | undersized(UndersizedFuse)
  | overloaded(span: Size, Overload)
  | dim(List<DimHouse>)  // The houses that lose most in one span.
  | uneven_load(Load)
  | uneven_line(UnevenLine)

// Whether the network really has this problem, with the figures that it gives.
spec fn is_real(network: Network, limits: Limits, problem: Problem) -> Bool {
  match problem {
    :overloaded_generator(phases, load) => is_generator_overloaded(network) and every phase: Phase {
      phases.has(phase) == is_beyond_supply(network, phase)
        and load.on(phase) == watts_on(network, phase)
    }
    :unfused(span) => starts_unfused(network, span)
    :blind(blind) => is_true_blind(network, limits, blind)
    :oversized(oversized) => is_true_oversized(network, oversized)
    :undersized(undersized) => is_true_undersized(network, undersized)
    :overloaded(span, overload) => is_true_overload(network, span, overload)
    :dim(group) => is_true_group(network, limits, group)
    :uneven_load(load) => is_generator_uneven(network, limits)
      and every phase: Phase { load.on(phase) == watts_on(network, phase) }
    :uneven_line(line) => is_true_gap(network, limits, line.widest)
  }
}

spec fn is_generator_overloaded(network: Network) -> Bool {
  any phase: Phase { is_beyond_supply(network, phase) }
}

spec fn blows(network: Network, span: Int) -> Bool {
  any phase: Phase { would_blow(network, span, phase) }
}

spec fn has_wide_gap(network: Network, limits: Limits, end: Int) -> Bool {
  any high: Phase {
    any low: Phase { is_gap_wide(network, limits, end, high, low) }
  }
}

// Whether a village deserves "No findings".
pub spec fn is_sound(network: Network, limits: Limits) -> Bool {
  not is_generator_overloaded(network)
    and not is_generator_uneven(network, limits)
    and (every house in 0..network.houses.size { not is_dim(network, limits, house) })
    and every span in 0..network.spans.size {
      fuse_of(network, span) is not none
        and not is_fault_missed(network, limits, span)
        and not is_wire_exceeded(network, span)
        and not blows(network, span)
        and not is_overloaded(network, span)
        and not has_wide_gap(network, limits, span)
    }
}

// Whether `found` has a problem for each thing that's wrong with a span's fuse.
spec fn reports_fuse(network: Network, limits: Limits, found: [Problem], span: Int) -> Bool {
  fuse = fuse_of(network, span)
  (if fuse is none {
    found.any(problem => problem is :unfused(line) and feeds(network.spans, line, span))
  })
    and (if is_fault_missed(network, limits, span) {
      found.any(problem => problem is :blind(blind) and fuse == blind.fuse)
    })
    and (if is_wire_exceeded(network, span) {
      found.any(problem => problem is :oversized(oversized) and fuse == oversized.fuse)
    })
    and (if blows(network, span) {
      found.any(problem => problem is :undersized(undersized) and undersized.fuse.span == span)
    })
}

spec fn reports_overload(network: Network, found: [Problem], span: Int) -> Bool {
  not is_overloaded(network, span)
    or found.any(problem => problem is :overloaded(at, _) and at == span)
}

spec fn reports_gap(network: Network, limits: Limits, found: [Problem], span: Int) -> Bool {
  not has_wide_gap(network, limits, span)
    or found.any(
      problem => problem is :uneven_line(line)
        and feeds(network.spans, line.widest.route.largest, span)
    )
}

// How many times the groups of dim houses name this one.
spec fn times_named(found: [Problem], house: Int) -> Int {
  found.sum(problem => if problem is :dim(group) { times_in(group, house) } else { 0 })
}

spec fn groups_blaming(found: [Problem], span: Int) -> Int {
  found.sum(problem => if problem is :dim(group) { Int(blames(group, span)) } else { 0 })
}

// A load that can't be supplied at all comes first, and then what could start a fire.
pub fn all_problems(network: Network, limits: Limits) -> List<Problem> {
  claim result.is_empty() == is_sound(network, limits)
  claim every problem in result { is_real(network, limits, problem) }
  claim every span in 0..network.spans.size {
    reports_fuse(network, limits, result, span)
      and reports_overload(network, result, span)
      and reports_gap(network, limits, result, span)
  }

  claim is_generator_overloaded(network) == (result.first() is some(:overloaded_generator(_, _)))
  claim is_generator_uneven(network, limits) == result.any(problem => problem is :uneven_load(_))

  // A dim house is named once, and no two groups have the same weak span.
  claim every house in 0..network.houses.size {
    times_named(result, house) == Int(is_dim(network, limits, house))
  }

  claim every span in 0..network.spans.size { groups_blaming(result, span) <= 1 }

  dangers = generator_overload(network) + bad_fuses(network, limits) + overloaded_spans(network)
  prove every span in 0..network.spans.size { reports_fuse(network, limits, dangers, span) }
  dim = dim_problems(network, limits)
  uneven = uneven_phases(network, limits)
  proof only_groups_name_houses(dangers, dim, uneven)
  found = dangers + dim + uneven
  proof if found.size > 0 { a_real_problem_is_unsound(network, limits, found[0]) }
  found
}

fn generator_overload(network: Network) -> List<Problem> {
  load = generator_load(network)
  phases = Phase.all.filter(phase => draws_more_than_a_short(load.on(phase), network.generator))
  if phases.is_empty() { [] } else { [:overloaded_generator(phases, load)] }
}

fn bad_fuses(network: Network, limits: Limits) -> List<Problem> {
  claim every problem in result { is_real(network, limits, problem) and problem is not :dim(_) }
  claim every span in 0..network.spans.size { reports_fuse(network, limits, result, span) }

  FuseProblems { unfused, blind, oversized, undersized } = fuse_problems(network, limits)
  unfused.map(span => Problem.unfused(span))
    + blind.map(fuse => Problem.blind(fuse))
    + oversized.map(fuse => Problem.oversized(fuse))
    + undersized.map(fuse => Problem.undersized(fuse))
}

fn uneven_phases(network: Network, limits: Limits) -> List<Problem> {
  claim every problem in result { is_real(network, limits, problem) and problem is not :dim(_) }
  claim every span in 0..network.spans.size { reports_gap(network, limits, result, span) }
  claim if is_generator_uneven(network, limits) {
    result.any(problem => problem is :uneven_load(_))
  }

  load = generator_load(network)
  at_generator: List<Problem> = if is_uneven(load, limits) { [:uneven_load(load)] } else { [] }
  at_generator + uneven_lines(network, limits).map(line => Problem.uneven_line(line))
}

fn overloaded_spans(network: Network) -> List<Problem> {
  claim every problem in result {
    problem is :overloaded(span, overload) and is_true_overload(network, span, overload)
  }

  claim every span in 0..network.spans.size { reports_overload(network, result, span) }

  var found = List<Problem>()
  for at, overload in span_overloads(network) {
    if not overload.phases.is_empty() or overload.neutral { found.push(:overloaded(at, overload)) }
  }

  found
}

fn dim_problems(network: Network, limits: Limits) -> List<Problem> {
  claim every problem in result { is_real(network, limits, problem) }
  claim every house in 0..network.houses.size {
    times_named(result, house) == Int(is_dim(network, limits, house))
  }

  claim every span in 0..network.spans.size { groups_blaming(result, span) <= 1 }

  dim_groups(network, limits).map(group => Problem.dim(group))
}
