// Decides whether a move does harm, however much good it does elsewhere.
import ./dim { drop_at, is_dim, least_drop_at }
import ./estimates { brightest_phase, dimmest_phase, exceeds_share, share_as_drop }
import ./limits { Limits }
import ./loads { Load, watts_beyond, watts_on }
import ./network { House, Network, Phase, Span, Volts, is_same_village }
import ./overloads {
  draws_more_than, draws_more_than_a_short, exceeds_rating, is_beyond_supply, is_neutral_overloaded,
  neutral_strain, neutral_watts_squared, overloads_neutral,
}
import ./surveys { Survey, is_survey_of }

// The watts on one of a span's phase wires, and on that wire's fuse.
spec fn wire_watts(network: Network, span: Int, wire: Int) -> Int {
  if not (0 <= span < network.spans.size and 0 <= wire < network.spans[span].phases.size) {
    return 0
  }

  watts_beyond(network.spans, network.houses, span, network.spans[span].phases[wire])
}

// Whether each of a span's wires and fuses is within its rating, or carries no more than it did.
spec fn spares_span(before: Network, after: Network, at: Int) -> Bool {
  if not 0 <= at < before.spans.size { return true }
  span = before.spans[at]
  (neutral_strain(after, at) <= neutral_strain(before, at) or not is_neutral_overloaded(after, at))
    and every wire in 0..span.phases.size {
      watts = wire_watts(after, at, wire)
      is_over = exceeds_rating(before.generator, watts, span.wire.amps)
        or (span.fuse is some(amps) and exceeds_rating(before.generator, watts, amps))
      watts <= wire_watts(before, at, wire) or not is_over
    }
}

// Whether the generator can supply each of its phases, or that phase draws no more than it did.
spec fn spares_generator(before: Network, after: Network) -> Bool {
  every phase: Phase {
    watts_on(after, phase) <= watts_on(before, phase) or not is_beyond_supply(after, phase)
  }
}

// How far a house's highest phase is above the generator's voltage.
spec fn rise_at(network: Network, house: Int) -> Int { -least_drop_at(network, house) }

// Whether a house's voltage isn't too high, or is no higher than it was.
spec fn spares_voltage(before: Network, after: Network, limits: Limits, house: Int) -> Bool {
  rise_at(after, house) <= rise_at(before, house)
    or not exceeds_share(before.generator, rise_at(after, house), limits.drop)
}

// How far apart a house's highest and lowest phases are. A house on one phase has no gap.
spec fn phase_gap_at(network: Network, house: Int) -> Int {
  drop_at(network, house) - least_drop_at(network, house)
}

// Whether a house's phases are within the limit, or no further apart than they were.
spec fn spares_phase_gap(before: Network, after: Network, limits: Limits, house: Int) -> Bool {
  phase_gap_at(after, house) <= phase_gap_at(before, house)
    or not exceeds_share(before.generator, phase_gap_at(after, house), limits.gap)
}

// Whether no house is newly dim, and nothing is newly or further too high, too far apart at a
// three-phase house, or overloaded.
pub spec fn is_unharmed(before: Network, after: Network, limits: Limits) -> Bool {
  (every house in 0..before.houses.size {
    if is_dim(after, limits, house) { is_dim(before, limits, house) }
  })
    and (every house in 0..before.houses.size { spares_voltage(before, after, limits, house) })
    and (every house in 0..before.houses.size { spares_phase_gap(before, after, limits, house) })
    and spares_generator(before, after)
    and every span in 0..before.spans.size { spares_span(before, after, span) }
}

// Whether no dim house is below the lowest voltage that any house had.
pub spec fn sets_no_new_low(before: Network, after: Network, limits: Limits) -> Bool {
  every house in 0..before.houses.size {
    if is_dim(after, limits, house) {
      any other in 0..before.houses.size { drop_at(after, house) <= drop_at(before, other) }
    }
  }
}

pub proof fn harm_does_not_build_up(
  first: Network,
  second: Network,
  third: Network,
  limits: Limits,
) {
  require is_same_village(first, second), is_same_village(second, third)
  require is_unharmed(first, second, limits), is_unharmed(second, third, limits)
  claim is_unharmed(first, third, limits)
}

// `before` is the survey of `network`, and `after` is that of `moved`.
pub fn is_barred(
  network: Network,
  before: Survey,
  moved: Network,
  after: Survey,
  limits: Limits,
) -> Bool {
  proved require is_same_village(network, moved)
  proved require is_survey_of(network, before), is_survey_of(moved, after)
  claim if not result { is_unharmed(network, moved, limits) }
  claim if not result { sets_no_new_low(network, moved, limits) }

  // These are README.md's bars, in its order.
  change = Change { network, before, moved, after, limits }
  change.makes_a_house_dim()
    or change.sets_a_new_low()
    or change.raises_a_voltage_too_high()
    or change.widens_a_phase_gap_too_far()
    or change.overloads_a_span()
    or change.overloads_the_generator()
}

// A village and its survey, before a move and after it.
type Change {
  network: read Network,
  before: read Survey,
  moved: read Network,
  after: read Survey,
  limits: Limits,
}
  claim is_same_village(@network, @moved)
  claim is_survey_of(@network, @before) and is_survey_of(@moved, @after)

fn Change.makes_a_house_dim(self) -> Bool {
  allowed = share_as_drop(@network.generator, @limits.drop)
  any house, drop in @after.drops { drop > allowed and @before.drops[house] <= allowed }
}

// Whether a house is dim, and loses more than any house did.
fn Change.sets_a_new_low(self) -> Bool {
  allowed = share_as_drop(@network.generator, @limits.drop)
  worst = @before.drops.max() else return false
  @after.drops.any(drop => grows_past(worst, drop, allowed))
}

fn Change.raises_a_voltage_too_high(self) -> Bool {
  claim result
    or every house in 0..@network.houses.size { spares_voltage(@network, @moved, @limits, house) }

  allowed = share_as_drop(@network.generator, @limits.drop)
  any at, house in @network.houses {
    grows_past(highest_rise(@before, house), highest_rise(@after, @moved.houses[at]), allowed)
  }
}

// How far a house's highest phase is above the generator's voltage.
fn highest_rise(survey: Survey, house: House) -> i128 {
  drops = survey.at_poles[house.span]
  -drops.on(brightest_phase(drops, house.hookup))
}

fn Change.widens_a_phase_gap_too_far(self) -> Bool {
  claim result
    or every house in 0..@network.houses.size { spares_phase_gap(@network, @moved, @limits, house) }

  allowed = share_as_drop(@network.generator, @limits.gap)
  any at, house in @network.houses {
    grows_past(phase_gap(@before, house), phase_gap(@after, @moved.houses[at]), allowed)
  }
}

// How far apart a house's highest and lowest phases are, which is 0 unless it has all three.
fn phase_gap(survey: Survey, house: House) -> i128 {
  drops = survey.at_poles[house.span]
  drops.on(dimmest_phase(drops, house.hookup)) - drops.on(brightest_phase(drops, house.hookup))
}

fn grows_past(before: i128, after: i128, limit: i128) -> Bool { after > before and after > limit }

fn Change.overloads_a_span(self) -> Bool {
  claim result or every span in 0..@network.spans.size { spares_span(@network, @moved, span) }

  volts = @network.generator.volts
  any at, span in @network.spans {
    overloads_a_wire_or_fuse(span, @before.loads[at], @moved.spans[at], @after.loads[at], volts)
  }
}

// Whether one of a span's wires or fuses gains current, and is then above its rating.
fn overloads_a_wire_or_fuse(
  span: Span,
  before: Load,
  moved: Span,
  after: Load,
  volts: Volts,
) -> Bool {
  // Wires are matched by position, since a moved branch's wire is on another phase.
  for wire, phase in span.phases {
    watts = after.on(moved.phases[wire])
    is_over = draws_more_than(watts, volts, span.wire.amps)
      or (span.fuse is some(amps) and draws_more_than(watts, volts, amps))
    if is_over and watts > before.on(phase) { return true }
  }

  overloads_neutral(after, volts, span.neutral.amps)
    and neutral_watts_squared(after) > neutral_watts_squared(before)
}

// Whether a phase gains load, and then draws more than the generator can give.
fn Change.overloads_the_generator(self) -> Bool {
  Phase.all.any(phase => {
    watts = @after.at_generator.on(phase)
    watts > @before.at_generator.on(phase) and draws_more_than_a_short(watts, @network.generator)
  })
}
