// Estimates voltage and fault current outward from the generator.
//
// Each house draws its watts at the generator's voltage, with a power factor of 1, and wires have
// resistance only. The numbers are scaled to be whole, so no verdict depends on rounding.
import ./limits { Percent }
import ./loads { Load, are_loads_of, span_loads, watts_beyond }
import ./network { Generator, Hookup, Metres, Network, Phase, Span, Wire }
import ./phases { PerPhase }
import ./routes { Route, follow_outward, is_route_to, sum_along }

pub const nano_ohms_per_ohm = 1_000_000_000

// Ten-thousandths of an ohm per km, times hundredths of a metre.
fn nano_ohms(wire: Wire, metres: Metres) -> i128 { i128(wire.ohms_per_km.units) * metres.units }

// The drop that stands for one volt. Drops are counted in nano-ohms times half-watts, and a volt is
// a billion nano-ohms times an amp, which is 2 * volts half-watts.
spec fn one_volt(generator: Generator) -> Int { 1_000_000_000 * 2 * generator.volts }

// Whether a drop, a rise or a gap is more than this share of the generator's voltage. A share's
// units are tenths of a percent, so the whole voltage has 1,000.
pub spec fn exceeds_share(generator: Generator, drop: Int, share: Percent) -> Bool {
  drop * 1000 > share.units * generator.volts * one_volt(generator)
}

// A drop is counted in these fractions of a volt, which `span_drop` never has to round.
pub fn units_per_volt(generator: Generator) -> i128 {
  claim result == one_volt(generator)

  i128(generator.volts) * 2 * nano_ohms_per_ohm
}

// The drop that takes away this share of the generator's voltage.
pub fn share_as_drop(generator: Generator, share: Percent) -> i128 {
  claim result * 1000 == share.units * generator.volts * one_volt(generator)

  units_per_volt(generator) / 1000 * generator.volts * share.units
}

// A phase loses voltage in its own wire, and again in the neutral. The other two phases are a third
// of a cycle away, so half of their current counts against its own in the neutral. That makes the
// drop negative on a phase that's much lighter than the others.
fn span_drop(span: Span, load: Load, phase: Phase) -> i128 {
  own = i128(load.on(phase))
  others = i128(load.a) + load.b + load.c - own
  nano_ohms(span.wire, span.metres) * 2 * own
    + nano_ohms(span.neutral, span.metres) * (2 * own - others)
}

// The nano-ohms of one conductor. A wire's units are ten-thousandths of an ohm per km, and a span's
// are hundredths of a metre.
spec fn resistance(wire: Wire, span: Span) -> Int { wire.ohms_per_km.units * span.metres.units }

// With even phases the neutral loses nothing, and with one phase it counts in full.
pub proof fn drop_matches_the_textbook(span: Span, watts: Size) {
  spec wire = resistance(span.wire, span)
  spec neutral = resistance(span.neutral, span)
  claim span_drop(span, Load { a: watts, b: watts, c: watts }, :a) == 2 * wire * watts
  claim span_drop(span, Load { a: watts, b: 0, c: 0 }, :a) == 2 * (wire + neutral) * watts
}

// What `phase` loses in one span, worked out from the houses themselves. `one_volt` gives the
// units.
pub spec fn drop_in(network: Network, span: Int, phase: Phase) -> Int {
  if not 0 <= span < network.spans.size { return 0 }
  line = network.spans[span]
  own = watts_beyond(network.spans, network.houses, span, phase)
  all = watts_beyond(network.spans, network.houses, span, :a)
    + watts_beyond(network.spans, network.houses, span, :b)
    + watts_beyond(network.spans, network.houses, span, :c)
  resistance(line.wire, line) * 2 * own + resistance(line.neutral, line) * (3 * own - all)
}

pub spec fn drops_in(network: Network, phase: Phase) -> [Int] {
  range_list(0, network.spans.size).map(span => drop_in(network, span, phase))
}

// What `phase` has lost by the end of span `end`.
pub spec fn drop_by(network: Network, end: Int, phase: Phase) -> Int {
  sum_along(network.spans, drops_in(network, phase), end)
}

// Returns what `phase` loses in each span.
pub fn span_drops(network: Network, phase: Phase) -> List<i128> {
  claim result.size == network.spans.size
  claim every span in 0..result.size { result[span] == drop_in(network, span, phase) }

  loads = span_loads(network)
  List.filled_by(loads.size, span => span_drop(network.spans[span], loads[span], phase))
}

// Returns what `phase` has lost by the end of each span.
pub fn drop_routes(network: Network, phase: Phase) -> List<Route> {
  claim result.size == network.spans.size
  claim every end in 0..result.size {
    is_route_to(network.spans, drops_in(network, phase), result[end], end)
  }

  follow_outward(network, span_drops(network, phase))
}

// What each phase has lost by some pole.
pub type Drops = PerPhase<i128>

// The phase of a hookup that has lost most. A tie goes to the earlier phase.
pub fn dimmest_phase(drops: Drops, hookup: Hookup) -> Phase {
  match hookup {
    :one(phase) => phase
    :all_three => drops.largest_phase()
  }
}

// The phase of a hookup that has lost least. A tie goes to the earlier phase.
pub fn brightest_phase(drops: Drops, hookup: Hookup) -> Phase {
  match hookup {
    :one(phase) => phase
    :all_three => drops.smallest_phase()
  }
}

pub spec fn are_drops_at(network: Network, drops: Drops, end: Int) -> Bool {
  every phase: Phase { drops.on(phase) == drop_by(network, end, phase) }
}

// Returns just the totals of `drop_routes`, for all three phases, from the spans' loads.
pub fn pole_drops(network: Network, loads: [Load]) -> List<Drops> {
  proved require are_loads_of(network, loads)
  claim result.size == network.spans.size
  claim every end, drops in result { are_drops_at(network, drops, end) }

  var drops = List<Drops>()
  for at, span in network.spans {
    // A pole's drops extend those of the one before it, which are already right.
    invariant every end in 0..at { are_drops_at(network, drops[end], end) }

    prove every phase: Phase {
      span_drop(span, loads[at], phase) == drop_in(network, at, phase)
    }

    before = if span.upstream is some(upstream) {
      drops[upstream]
    } else {
      Drops { a: 0, b: 0, c: 0 }
    }

    drops.push(PerPhase(phase => before.on(phase) + span_drop(span, loads[at], phase)))
  }

  drops
}

// The nano-ohms of each span, out on a phase and back on the neutral.
pub spec fn loops_in(network: Network) -> [Int] {
  network.spans.map(span => resistance(span.wire, span) + resistance(span.neutral, span))
}

// Returns the wires' nano-ohms to a short from phase to neutral at the end of each span.
pub fn fault_routes(network: Network) -> List<Route> {
  claim result.size == network.spans.size
  claim every end in 0..result.size {
    is_route_to(network.spans, loops_in(network), result[end], end)
  }

  loops = network.spans.map(
    span => nano_ohms(span.wire, span.metres) + nano_ohms(span.neutral, span.metres)
  )
  follow_outward(network, loops)
}

// The nano-ohms that limit the current in a fault at the generator itself.
pub fn own_nano_ohms(generator: Generator) -> i128 { generator.ohms.units * 100_000 }

// The nano-ohms that limit the current in a fault at the end of `route`.
pub fn fault_loop(generator: Generator, route: Route) -> i128 {
  own_nano_ohms(generator) + route.total
}
