// Finds uneven phases: by load at the generator, and by voltage along the lines.
//
// Lines aren't judged by load, since the last span of any branch is as uneven as can be, and that
// seldom does harm.
import ./estimates { span_drops, units_per_volt }
import ./limits { Limits }
import ./loads { Load }
import ./network { Network, Phase }
import ./routes { Route, follow_outward }

// How far `low` is below `high` at the end of span `end`.
pub data Gap { end: Size, high: Phase, low: Phase, route: Route }

// The poles whose gap opens most in the same span, which is `widest.route.largest`.
pub data UnevenLine { poles: Size, widest: Gap }

// Three times the furthest that a phase is from the average, which keeps it whole.
pub fn triple_deviation(load: Load) -> Int {
  max(3 * load.on(load.heaviest()) - load.total(), load.total() - 3 * load.on(load.lightest()))
}

pub fn is_uneven(load: Load, limits: Limits) -> Bool {
  spec allowed = limits.imbalance.units * (load.a + load.b + load.c)
  claim result == [load.a, load.b, load.c].any(
    watts => (3 * watts - (load.a + load.b + load.c)).abs() * 1000 > allowed
  )

  // Equal phases, and a village with no load, are never called uneven.
  claim if load.a == load.b == load.c { not result }

  i128(triple_deviation(load)) * 1000 > i128(load.total()) * limits.imbalance.units
}

// For each pole, its widest gap between two phases that reach it, if that's over the limit.
fn wide_gaps(network: Network, limits: Limits) -> List<Gap?> {
  allowed = units_per_volt(network.generator) * network.generator.volts * limits.gap.units
  drops = Phase.all.map(phase => span_drops(network, phase))
  var gaps: List<Gap?> = List.filled(network.spans.size, none)
  for high in Phase.all {
    for low in Phase.all {
      if low == high { continue }
      widening = List.filled_by(gaps.size, span => drops[Int(low)][span] - drops[Int(high)][span])
      for end, route in follow_outward(network, widening) {
        phases = network.spans[end].phases
        if not phases.has(high) or not phases.has(low) or route.total * 1000 <= allowed { continue }
        if gaps[end] is some(widest) and widest.route.total >= route.total { continue }
        gaps[end] = Gap { end, high, low, route }
      }
    }
  }

  gaps
}

// Returns them in the order of the spans that they blame.
pub fn uneven_lines(network: Network, limits: Limits) -> List<UnevenLine> {
  var by_span = Map<Size, UnevenLine>()
  for entry in wide_gaps(network, limits) {
    gap = entry else continue
    edit line = by_span.get_or_insert(gap.route.largest, UnevenLine { poles: 0, widest: gap })
    line.poles += 1
    if gap.route.total > line.widest.route.total { line.widest = gap }
  }

  by_span.values().sorted_by(line => line.widest.route.largest)
}
