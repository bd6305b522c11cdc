// Decides whether a move does harm, however much good it does elsewhere.
import ./estimates { share_as_drop }
import ./limits { Limits }
import ./loads { Load }
import ./network { Network, Span, Volts }
import ./overloads { draws_more_than, neutral_watts_squared, overloads_neutral }
import ./surveys { Survey }

// `before` is the survey of `network`, and `after` is that of `moved`.
pub fn is_barred(
  network: Network,
  before: Survey,
  moved: Network,
  after: Survey,
  limits: Limits,
) -> Bool {
  allowed = share_as_drop(network.generator, limits.drop)
  if harms_a_house(before.drops, after.drops, allowed) { return true }
  volts = network.generator.volts
  for at, span in network.spans {
    if strains(span, before.loads[at], moved.spans[at], after.loads[at], volts) { return true }
  }

  false
}

// Whether a house is newly dim, or is dim and loses more than any house did.
fn harms_a_house(before: [i128], after: [i128], allowed: i128) -> Bool {
  worst = before.max() else return false
  for at, drop in after {
    if drop > allowed and (before[at] <= allowed or drop > worst) { return true }
  }

  false
}

// Whether one of a span's wires or fuses gains current, and is then above its rating.
fn strains(span: Span, before: Load, moved: Span, after: Load, volts: Volts) -> Bool {
  // Wires are matched by position, since a moved branch's wire is on another phase.
  for wire, phase in span.phases {
    watts = after.on(moved.phases[wire])
    is_over = draws_more_than(watts, volts, span.wire.amps)
      or (span.fuse is some(amps) and draws_more_than(watts, volts, amps))
    if is_over and watts > before.on(phase) { return true }
  }

  overloads_neutral(after, volts, span.neutral.amps)
    and neutral_watts_squared(after) > neutral_watts_squared(before)
}
