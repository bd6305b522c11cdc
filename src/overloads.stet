// Finds the spans that carry more current than their wire is rated for, and the phases that draw
// more than the generator can give.
import ./loads { Load, span_loads, watts_beyond, watts_on }
import ./network { Amps, Generator, Network, Phase, Volts }

// Which of a span's conductors are overloaded.
pub data Overload { phases: List<Phase>, neutral: Bool }

pub fn draws_more_than(watts: Size, volts: Volts, amps: Amps) -> Bool {
  i128(watts) * 10 > amps.units * volts
}

// The neutral carries what the three phases don't cancel. Its square is a whole number.
pub fn neutral_watts_squared(load: Load) -> i128 {
  a = i128(load.a)
  b = i128(load.b)
  c = i128(load.c)
  a * a + b * b + c * c - a * b - b * c - c * a
}

pub fn overloads_neutral(load: Load, volts: Volts, amps: Amps) -> Bool {
  limit = i128(amps.units) * volts
  neutral_watts_squared(load) * 100 > limit * limit
}

// So a neutral of the phases' own wire is never the only conductor that's overloaded.
pub proof fn neutral_carries_no_more_than_a_phase(load: Load) {
  spec heaviest = max(load.a, max(load.b, load.c))
  claim 0 <= neutral_watts_squared(load) <= heaviest * heaviest
}

// Whether a load draws more than a wire's or a fuse's rating, whose units are tenths of an amp.
pub spec fn exceeds_rating(generator: Generator, watts: Int, rating: Amps) -> Bool {
  watts * 10 > rating.units * generator.volts
}

spec fn is_phase_overloaded(network: Network, span: Int, phase: Phase) -> Bool {
  if not 0 <= span < network.spans.size { return false }
  watts = watts_beyond(network.spans, network.houses, span, phase)
  exceeds_rating(network.generator, watts, network.spans[span].wire.amps)
}

// Twice the square of the watts on a span's neutral.
pub spec fn neutral_strain(network: Network, span: Int) -> Int {
  a = watts_beyond(network.spans, network.houses, span, :a)
  b = watts_beyond(network.spans, network.houses, span, :b)
  c = watts_beyond(network.spans, network.houses, span, :c)
  (a - b) * (a - b) + (b - c) * (b - c) + (c - a) * (c - a)
}

// Compares the neutral's load with its rating, each in tenths of a watt, squared and doubled.
pub spec fn is_neutral_overloaded(network: Network, span: Int) -> Bool {
  if not 0 <= span < network.spans.size { return false }
  rated_tenths = network.spans[span].neutral.amps.units * network.generator.volts
  neutral_strain(network, span) * 10 * 10 > 2 * rated_tenths * rated_tenths
}

pub spec fn is_overloaded(network: Network, span: Int) -> Bool {
  is_neutral_overloaded(network, span)
    or any phase: Phase { is_phase_overloaded(network, span, phase) }
}

// Whether a span is overloaded, in just these conductors.
pub spec fn is_true_overload(network: Network, span: Int, overload: Overload) -> Bool {
  is_overloaded(network, span)
    and overload.neutral == is_neutral_overloaded(network, span)
    and every phase: Phase {
      overload.phases.has(phase) == is_phase_overloaded(network, span, phase)
    }
}

// Returns an entry for every span.
pub fn span_overloads(network: Network) -> List<Overload> {
  claim result.size == network.spans.size
  claim every span in 0..result.size {
    every phase: Phase {
      result[span].phases.has(phase) == is_phase_overloaded(network, span, phase)
    }
  }

  claim every span in 0..result.size {
    result[span].neutral == is_neutral_overloaded(network, span)
  }

  volts = network.generator.volts
  loads = span_loads(network)
  List.filled_by(loads.size, at => {
    span = network.spans[at]
    Overload {
      phases: Phase.all.filter(
        phase => draws_more_than(loads[at].on(phase), volts, span.wire.amps)
      ),
      neutral: overloads_neutral(loads[at], volts, span.neutral.amps),
    }
  })
}

// Whether `chosen` is the busiest of the first `done` spans that leave the pole of `span`.
spec fn is_busiest(network: Network, phase: Phase, span: Int, chosen: Size?, done: Int) -> Bool {
  spans = network.spans
  most = if chosen is some(onward) { watts_beyond(spans, network.houses, onward, phase) } else { 0 }
  (if chosen is some(onward) {
    onward < done and onward < spans.size and spans[onward].upstream == span and most > 0
  })
    and every other in 0..min(done, spans.size) {
      if spans[other].upstream == span {
        watts = watts_beyond(spans, network.houses, other, phase)
        watts < most or (watts == most and (chosen else 0) <= other)
      }
    }
}

// For each span, the one leaving its pole that takes the most on `phase`, if any takes something.
// A tie goes to the earlier span.
pub fn busiest_onward_spans(network: Network, phase: Phase) -> List<Size?> {
  claim result.size == network.spans.size
  claim every span in 0..result.size { is_busiest(network, phase, span, result[span], result.size) }

  loads = span_loads(network)
  var busiest: List<Size?> = List.filled(loads.size, none)
  for at, span in network.spans {
    invariant every each in 0..busiest.size { is_busiest(network, phase, each, busiest[each], at) }

    upstream = span.upstream else continue
    most = if busiest[upstream] is some(onward) { loads[onward].on(phase) } else { 0 }
    if loads[at].on(phase) > most { busiest[upstream] = at }
  }

  busiest
}

// Whether a phase draws more than the generator gives into a dead short. That compares watts /
// volts with volts / ohms, where an ohm has 10,000 units.
pub spec fn is_beyond_supply(network: Network, phase: Phase) -> Bool {
  volts = network.generator.volts
  watts_on(network, phase) * network.generator.ohms.units > volts * volts * 10_000
}

// The load draws watts / volts, and a dead short draws volts / ohms.
pub fn draws_more_than_a_short(watts: Size, generator: Generator) -> Bool {
  i128(watts) * generator.ohms.units > generator.volts * generator.volts * 10_000
}
