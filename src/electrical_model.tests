// A slow model of a village's loads, voltages and faults, in floats and with phase angles. It
// shares no formula with the code that it checks.
import ./limits { Percent }
import ./network { House, Network, Phase, Span, Wire }
import ./phases { PerPhase }

// The model works in floats, so it takes two figures that are this close to be equal.
const noise = 1e-7

pub fn exceeds(figure: F64, limit: F64) -> Bool { figure > limit + noise }

pub fn first_largest<T: Copy>(items: [T], figure: fn(T) -> F64) -> T? {
  most = figure(try items.max_by(figure))
  items.first_where(item => not exceeds(most, figure(item)))
}

// The spans from the generator out to `end`.
pub fn route(built: Network, end: Size) -> List<Size> {
  if built.spans[end].upstream is some(upstream) { route(built, upstream) + [end] } else { [end] }
}

pub fn model_phases(house: House) -> List<Phase> {
  if house.hookup is :one(phase) { [phase] } else { [:a, :b, :c] }
}

// Each of a house's phases in turn takes an even share of what's left, rounded up.
fn model_share(house: House, phase: Phase) -> Int {
  phases = model_phases(house)
  var left = Int(house.watts)
  for at, taker in phases {
    share = left.ceil_div(phases.size - at)
    if taker == phase { return share }
    left -= share
  }

  0
}

pub fn model_watts(built: Network, span: Size, phase: Phase) -> Int {
  built.houses
    .filter(house => route(built, house.span).has(span))
    .sum(house => model_share(house, phase))
}

pub fn model_amps(built: Network, span: Size, phase: Phase) -> F64 {
  F64(model_watts(built, span, phase)) / F64(built.generator.volts)
}

pub fn model_heaviest_phase(built: Network, span: Size) -> Phase {
  first_largest(Phase.all, phase => model_amps(built, span, phase)) else panic("no phase")
}

pub fn model_overloaded_phases(built: Network, span: Size) -> List<Phase> {
  rating = F64(built.spans[span].wire.amps)
  Phase.all.filter(phase => exceeds(model_amps(built, span, phase), rating))
}

// The amps that the weaker of a span's phase wire and neutral is rated for.
pub fn model_rating(built: Network, span: Size) -> F64 {
  min(F64(built.spans[span].wire.amps), F64(built.spans[span].neutral.amps))
}

pub fn model_generator_watts(built: Network, phase: Phase) -> F64 {
  F64(built.houses.sum(house => model_share(house, phase)))
}

pub fn model_generator_amps(built: Network, phase: Phase) -> F64 {
  model_generator_watts(built, phase) / F64(built.generator.volts)
}

pub fn model_short_amps(built: Network) -> F64 {
  F64(built.generator.volts) / F64(built.generator.ohms)
}

pub fn share_of_volts(built: Network, percent: Percent) -> F64 {
  F64(built.generator.volts) * F64(percent) / 100
}

fn model_ohms(span: Span, wire: Wire) -> F64 { F64(wire.ohms_per_km) * F64(span.metres) / 1000 }

// The neutral's current, as the parts in step with `phase` and at right angles to it.
fn model_neutral_amps(built: Network, span: Size, phase: Phase) -> (F64, F64) {
  var in_step = 0.0, across = 0.0
  for other in Phase.all {
    amps = model_amps(built, span, other)
    angle = F64(120 * (Int(other) - Int(phase))).to_radians()
    in_step += amps * angle.cos()
    across += amps * angle.sin()
  }

  (in_step, across)
}

pub fn model_neutral_size(built: Network, span: Size) -> F64 {
  (in_step, across) = model_neutral_amps(built, span, :a)
  (in_step * in_step + across * across).sqrt()
}

// The volts that `phase` loses in one span.
pub fn model_span_drop(built: Network, at: Size, phase: Phase) -> F64 {
  span = built.spans[at]
  model_amps(built, at, phase) * model_ohms(span, span.wire)
    + model_neutral_amps(built, at, phase).0 * model_ohms(span, span.neutral)
}

// Every `model_span_drop`, for the tests that look each one up many times.
pub fn model_span_drops(built: Network) -> PerPhase<List<F64>> {
  PerPhase(phase => List.filled_by(built.spans.size, at => model_span_drop(built, at, phase)))
}

pub fn model_drop(built: Network, end: Size, phase: Phase) -> F64 {
  route(built, end).sum(span => model_span_drop(built, span, phase))
}

pub fn model_lowest_phase(built: Network, house: House) -> Phase {
  first_largest(model_phases(house), phase => model_drop(built, house.span, phase))
    else panic("a house has a phase")
}

// For each house, the volts on its lowest phase and on its highest.
pub fn model_volt_ranges(built: Network) -> List<(F64, F64)> {
  drops = model_span_drops(built)
  built.houses.map(house => {
    spans = route(built, house.span)
    lost = model_phases(house).map(phase => spans.sum(at => drops.on(phase)[at]))
    volts = lost.map(drop => F64(built.generator.volts) - drop)
    (volts.min() else panic("a house has a phase"), volts.max() else panic("a house has a phase"))
  })
}

pub fn model_house_volts(built: Network) -> List<F64> {
  model_volt_ranges(built).map(((lowest, _)) => lowest)
}

pub fn model_span_ohms(span: Span) -> F64 {
  model_ohms(span, span.wire) + model_ohms(span, span.neutral)
}

pub fn model_loop_ohms(built: Network, end: Size) -> F64 {
  F64(built.generator.ohms) + route(built, end).sum(span => model_span_ohms(built.spans[span]))
}

pub fn model_fault_amps(built: Network, end: Size) -> F64 {
  F64(built.generator.volts) / model_loop_ohms(built, end)
}
