// Decides whether a move does harm, however much good it does elsewhere.
import ./dim { drop_at, drop_on, is_dim }
import ./estimates { share_as_drop }
import ./limits { Limits }
import ./loads { Load, watts_beyond, watts_on }
import ./network { Generator, Network, Phase, Span, Volts, is_same_village }
import ./overloads {
  draws_more_than, draws_more_than_a_short, is_beyond_supply, neutral_watts_squared,
  overloads_neutral,
}
import ./surveys { Survey, is_survey_of }

// The watts on one of a span's phase wires, and on that wire's fuse.
spec fn wire_watts(network: Network, span: Int, wire: Int) -> Int {
  if not (0 <= span < network.spans.size and 0 <= wire < network.spans[span].phases.size) {
    return 0
  }

  watts_beyond(network.spans, network.houses, span, network.spans[span].phases[wire])
}

// Twice the square of the watts on a span's neutral.
spec fn neutral_strain(network: Network, span: Int) -> Int {
  a = watts_beyond(network.spans, network.houses, span, :a)
  b = watts_beyond(network.spans, network.houses, span, :b)
  c = watts_beyond(network.spans, network.houses, span, :c)
  (a - b) * (a - b) + (b - c) * (b - c) + (c - a) * (c - a)
}

// Whether each of a span's wires and fuses is within its rating, or carries no more than it did.
spec fn spares(before: Network, after: Network, at: Int) -> Bool {
  if not 0 <= at < before.spans.size { return true }
  span = before.spans[at]
  volts = before.generator.volts
  limit = span.neutral.amps.units * volts
  (neutral_strain(after, at) <= neutral_strain(before, at)
      or neutral_strain(after, at) * 50 <= limit * limit)
    and every wire in 0..span.phases.size {
      wire_watts(after, at, wire) <= wire_watts(before, at, wire)
        or (wire_watts(after, at, wire) * 10 <= span.wire.amps.units * volts
          and if span.fuse is some(amps) { wire_watts(after, at, wire) * 10 <= amps.units * volts })
    }
}

// Whether the generator can supply each of its phases, or that phase draws no more than it did.
spec fn spares_generator(before: Network, after: Network) -> Bool {
  every phase: Phase {
    watts_on(after, phase) <= watts_on(before, phase) or not is_beyond_supply(after, phase)
  }
}

// What a house's highest phase loses. It's negative if that phase is above the generator's voltage.
spec fn least_drop_at(network: Network, house: Int) -> Int {
  if not 0 <= house < network.houses.size { return 0 }
  if network.houses[house].hookup is :one(phase) { return drop_on(network, house, phase) }
  min(drop_on(network, house, :a), min(drop_on(network, house, :b), drop_on(network, house, :c)))
}

// Whether a house's voltage isn't too high, or is no higher than it was.
spec fn spares_voltage(before: Network, after: Network, limits: Limits, house: Int) -> Bool {
  volts = before.generator.volts
  least_drop_at(after, house) >= least_drop_at(before, house)
    or -least_drop_at(after, house) * 1000 <= limits.drop.units * volts * (2_000_000_000 * volts)
}

// Whether a house's highest and lowest phases are within the limit, or no further apart than they
// were. A house on one phase has no gap.
spec fn spares_motor(before: Network, after: Network, limits: Limits, house: Int) -> Bool {
  volts = before.generator.volts
  gap = drop_at(after, house) - least_drop_at(after, house)
  gap <= drop_at(before, house) - least_drop_at(before, house)
    or gap * 1000 <= limits.gap.units * volts * (2_000_000_000 * volts)
}

// Whether no house is newly dim, and nothing is newly or further too high, too far apart at a
// three-phase house, or overloaded.
pub spec fn is_unharmed(before: Network, after: Network, limits: Limits) -> Bool {
  (every house in 0..before.houses.size {
    if is_dim(after, limits, house) { is_dim(before, limits, house) }
  })
    and (every house in 0..before.houses.size { spares_voltage(before, after, limits, house) })
    and (every house in 0..before.houses.size { spares_motor(before, after, limits, house) })
    and spares_generator(before, after)
    and every span in 0..before.spans.size { spares(before, after, span) }
}

// Whether no dim house is below the lowest voltage that any house had.
pub spec fn sets_no_new_low(before: Network, after: Network, limits: Limits) -> Bool {
  every house in 0..before.houses.size {
    if is_dim(after, limits, house) {
      any other in 0..before.houses.size { drop_at(after, house) <= drop_at(before, other) }
    }
  }
}

pub proof fn harm_does_not_build_up(
  first: Network,
  second: Network,
  third: Network,
  limits: Limits,
) {
  require is_same_village(first, second), is_same_village(second, third)
  require is_unharmed(first, second, limits), is_unharmed(second, third, limits)
  claim is_unharmed(first, third, limits)
}

// `before` is the survey of `network`, and `after` is that of `moved`.
pub fn is_barred(
  network: Network,
  before: Survey,
  moved: Network,
  after: Survey,
  limits: Limits,
) -> Bool {
  proved require is_same_village(network, moved)
  proved require is_survey_of(network, before), is_survey_of(moved, after)
  claim if not result { is_unharmed(network, moved, limits) }
  claim if not result { sets_no_new_low(network, moved, limits) }

  allowed = share_as_drop(network.generator, limits.drop)
  if dims_a_house(before.drops, after.drops, allowed) { return true }
  widest = share_as_drop(network.generator, limits.gap)
  for at, house in network.houses {
    invariant every done in 0..at { spares_voltage(network, moved, limits, done) }
    invariant every done in 0..at { spares_motor(network, moved, limits, done) }

    least_before = before.at_poles[house.span].least(house.hookup)
    least_after = after.at_poles[house.span].least(moved.houses[at].hookup)
    if grows_past(-least_before, -least_after, allowed) { return true }

    gap_before = before.drops[at] - least_before
    gap_after = after.drops[at] - least_after
    if grows_past(gap_before, gap_after, widest) { return true }
  }

  if strains_generator(network.generator, before.at_generator, after.at_generator) { return true }
  volts = network.generator.volts
  for at, span in network.spans {
    invariant every done in 0..at { spares(network, moved, done) }

    if strains(span, before.loads[at], moved.spans[at], after.loads[at], volts) { return true }
  }

  false
}

fn grows_past(before: i128, after: i128, limit: i128) -> Bool { after > before and after > limit }

// Whether a house is newly dim, or is dim and loses more than any house did.
fn dims_a_house(before: [i128], after: [i128], allowed: i128) -> Bool {
  worst = before.max() else return false
  for at, drop in after {
    if drop > allowed and (before[at] <= allowed or drop > worst) { return true }
  }

  false
}

// Whether a phase gains load, and then draws more than the generator can give.
fn strains_generator(generator: Generator, before: Load, after: Load) -> Bool {
  Phase.all.any(phase => {
    after.on(phase) > before.on(phase) and draws_more_than_a_short(after.on(phase), generator)
  })
}

// Whether one of a span's wires or fuses gains current, and is then above its rating.
fn strains(span: Span, before: Load, moved: Span, after: Load, volts: Volts) -> Bool {
  // Wires are matched by position, since a moved branch's wire is on another phase.
  for wire, phase in span.phases {
    watts = after.on(moved.phases[wire])
    is_over = draws_more_than(watts, volts, span.wire.amps)
      or (span.fuse is some(amps) and draws_more_than(watts, volts, amps))
    if is_over and watts > before.on(phase) { return true }
  }

  overloads_neutral(after, volts, span.neutral.amps)
    and neutral_watts_squared(after) > neutral_watts_squared(before)
}
