// Measures a village, so that it can be compared with itself after a move.
//
// Planning does this for every move that it tries, so it leaves out whatever only a report needs.
import ./balance { excess_imbalance }
import ./dim { drop_at, is_dim }
import ./estimates { Drops, are_drops_at, dimmest_phase, pole_drops, share_as_drop }
import ./limits { Limits }
import ./loads { Load, are_loads_of, generator_load, span_loads, watts_on }
import ./network { Network, Phase, Span, Volts }
import ./overloads { draws_more_than, draws_more_than_a_short, overloads_neutral }

// Less is better, and each field counts for more than all those after it.
pub data Score {
  overloads: Int,  // "Overloaded generator", "Overloaded span" and "Fuse too small" findings.
  dim_houses: Int,
  shortfall: i128,  // How much more the dim houses lose than they may, summed.
  imbalance: i128,  // How far the generator's load is beyond its limit.
  uneven_poles: Int,
}

Score is Ordered

pub data Survey {
  at_generator: Load,
  loads: List<Load>,      // What each span carries.
  at_poles: List<Drops>,  // What each phase has lost by the end of each span.
  drops: List<i128>,      // What each house's lowest phase loses.
  score: Score,
}

pub spec fn is_survey_of(network: Network, survey: Survey) -> Bool {
  (every phase: Phase { survey.at_generator.on(phase) == watts_on(network, phase) })
    and are_loads_of(network, survey.loads)
    and survey.at_poles.size == network.spans.size
    and (every end, drops in survey.at_poles { are_drops_at(network, drops, end) })
    and survey.drops.size == network.houses.size
    and every house, drop in survey.drops { drop == drop_at(network, house) }
}

pub spec fn dim_count(network: Network, limits: Limits) -> Int {
  range_list(0, network.houses.size).count(house => is_dim(network, limits, house))
}

pub fn Survey.new(network: Network, limits: Limits) -> Survey {
  claim is_survey_of(network, result)
  claim result.score.dim_houses == dim_count(network, limits)

  at_generator = generator_load(network)
  loads = span_loads(network)
  at_poles = pole_drops(network, loads)
  drops = network.houses.map(house => {
    at_pole = at_poles[house.span]
    at_pole.on(dimmest_phase(at_pole, house.hookup))
  })

  allowed = share_as_drop(network.generator, limits.drop)
  widest = share_as_drop(network.generator, limits.gap)
  most = at_generator.on(at_generator.largest_phase())
  var overloads = Int(draws_more_than_a_short(most, network.generator)), uneven_poles = 0
  for at, span in network.spans {
    overloads += overload_count(span, loads[at], network.generator.volts)
    if widest_gap(span, at_poles[at]) > widest { uneven_poles += 1 }
  }

  score = Score {
    overloads,
    dim_houses: drops.count(drop => drop > allowed),
    shortfall: drops.sum(drop => max(drop - allowed, 0)),
    imbalance: excess_imbalance(at_generator, limits),
    uneven_poles,
  }

  Survey { at_generator, loads, at_poles, drops, score }
}

// A span has at most one finding for its wires, and one for the fuses at its start.
fn overload_count(span: Span, load: Load, volts: Volts) -> Int {
  most = load.on(load.largest_phase())
  is_overloaded = draws_more_than(most, volts, span.wire.amps)
    or overloads_neutral(load, volts, span.neutral.amps)
  Int(is_overloaded) + Int(span.fuse is some(amps) and draws_more_than(most, volts, amps))
}

fn widest_gap(span: Span, drops: Drops) -> i128 {
  [first, _, ..] = span.phases else return 0
  var least = drops.on(first), most = least
  for phase in span.phases[1..] {
    least = min(least, drops.on(phase))
    most = max(most, drops.on(phase))
  }

  most - least
}
