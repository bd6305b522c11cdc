// Builds networks for the tests, from plain values that can be generated.
import random
import ./estimates { units_per_volt }
import ./limits
import ./listing { read_listing }
import ./loads { total_watts }
import ./moves { Move }
import ./network { Amps, Generator, House, Metres, Network, Ohms, Phase, Span, Volts, Wire }
import ./problems { all_problems }

// With few choices, ties are common, and so are networks on each side of every limit. Each
// table has a row that uses all of its type's decimal places.
pub table Supply | volts: Volts | ohms: Ohms {
  usual          | 230          | 0.5
  low            | 120          | 0.0375
  high           | 401          | 2.1003
  weak           | 230          | 11.5
}

pub table Gauge | ohms_per_km: Ohms | amps: Amps {
  thin          | 4                 | 20
  medium        | 2                 | 40
  thick         | 1                 | 80
  salvaged      | 1.9137            | 22.9
}

pub table Length | metres: Metres {
  short          | 50
  middling       | 100
  long           | 400
  paced          | 137.45
}

pub table Rating | amps: Amps {
  small          | 10
  matched        | 40
  large          | 100
  rewired        | 22.5
}

pub table Demand | watts: Int {
  empty          | 0
  lamps          | 301
  cooker         | 2300
  mill           | 9200
}

pub data Resident { phase: Phase, demand: Demand, is_fixed: Bool = false }

// A house on all three phases.
pub data Motor { demand: Demand, is_fixed: Bool = false }

pub data Pole {
  back: u8,  // Chooses which earlier pole feeds this one, counting back from the latest.
  length: Length,
  wire: Gauge,
  neutral: Gauge,
  dropped: Phase?,  // A phase that ends before this span, unless it's the only one.
  fuse: Rating?,
  residents: List<Resident>,  // Those whose phase doesn't reach the pole are left out.
  motor: Motor? = none,       // It's left out unless the pole has all three phases.
}

pub type Hamlet = List<Pole> where it.size <= 12

pub fn plain_pole(back: u8, residents: List<Resident>) -> Pole {
  Pole { back, length: :short, wire: :thin, neutral: :thin, dropped: none, fuse: none, residents }
}

pub fn pick<T: Copy>(edit rng: random.Rng, items: [T]) -> T { items[rng.below(items.size)] }

fn Gauge.wire(self) -> Wire { Wire { name: @name, ohms_per_km: @ohms_per_km, amps: @amps } }

pub fn village(poles: [Pole], supply: Supply = :usual) -> Network {
  var built = Network.new(Generator { name: "hydro", volts: supply.volts, ohms: supply.ohms })
  for at, pole in poles {
    upstream = Size.of(at - 1 - Int(pole.back) % (at + 1))
    offered: List<Phase> = if upstream is some(up) { built.spans[up].phases } else { [:a, :b, :c] }
    phases = offered.filter(phase => offered.size == 1 or pole.dropped != phase)
    built.add_span(Span {
      pole: "p{at}",
      upstream,
      metres: pole.length.metres,
      wire: pole.wire.wire(),
      neutral: pole.neutral.wire(),
      phases,
      fuse: pole.fuse?.amps,
    })

    if pole.motor is some(Motor { demand, is_fixed }) and phases.size == 3 {
      name = "h{built.houses.size}"
      built.add_house(House { name, span: at, hookup: :all_three, watts: demand.watts, is_fixed })
    }

    for resident in pole.residents {
      if not phases.has(resident.phase) { continue }
      name = "h{built.houses.size}"
      Resident { phase, demand, is_fixed } = resident
      built.add_house(House { name, span: at, hookup: :one(phase), watts: demand.watts, is_fixed })
    }
  }

  built
}

// The spans from the generator out to `end`.
pub fn route(built: Network, end: Size) -> List<Size> {
  if built.spans[end].upstream is some(upstream) { route(built, upstream) + [end] } else { [end] }
}

pub fn model_phases(house: House) -> List<Phase> {
  if house.hookup is :one(phase) { [phase] } else { [:a, :b, :c] }
}

// Each of a house's phases in turn takes an even share of what's left, rounded up.
pub fn model_share(house: House, phase: Phase) -> Int {
  phases = model_phases(house)
  var left = Int(house.watts)
  for at, taker in phases {
    share = left.ceil_div(phases.size - at)
    if taker == phase { return share }
    left -= share
  }

  0
}

pub fn model_watts(built: Network, span: Size, phase: Phase) -> Int {
  built.houses
    .filter(house => route(built, house.span).has(span))
    .sum(house => model_share(house, phase))
}

pub fn model_amps(built: Network, span: Size, phase: Phase) -> F64 {
  F64(model_watts(built, span, phase)) / F64(built.generator.volts)
}

pub fn model_generator_amps(built: Network, phase: Phase) -> F64 {
  F64(built.houses.sum(house => model_share(house, phase))) / F64(built.generator.volts)
}

pub fn model_short_amps(built: Network) -> F64 {
  F64(built.generator.volts) / F64(built.generator.ohms)
}

// The model works in floats, so it takes two figures that are this close to be equal.
const noise = 1e-7

pub fn exceeds(figure: F64, limit: F64) -> Bool { figure > limit + noise }

pub fn first_largest<T: Copy>(items: [T], figure: fn(T) -> F64) -> T? {
  most = figure(try items.max_by(figure))
  items.first_where(item => not exceeds(most, figure(item)))
}

pub fn share_of_volts(built: Network, percent: limits.Percent) -> F64 {
  F64(built.generator.volts) * F64(percent) / 100
}

fn model_ohms(span: Span, wire: Wire) -> F64 { F64(wire.ohms_per_km) * F64(span.metres) / 1000 }

// The neutral's current, as the parts in step with `phase` and at right angles to it.
pub fn model_neutral_amps(built: Network, span: Size, phase: Phase) -> (F64, F64) {
  var in_step = 0.0, across = 0.0
  for other in Phase.all {
    amps = model_amps(built, span, other)
    angle = F64(120 * (Int(other) - Int(phase))).to_radians()
    in_step += amps * angle.cos()
    across += amps * angle.sin()
  }

  (in_step, across)
}

// The volts that `phase` loses in one span.
pub fn model_span_drop(built: Network, at: Size, phase: Phase) -> F64 {
  span = built.spans[at]
  model_amps(built, at, phase) * model_ohms(span, span.wire)
    + model_neutral_amps(built, at, phase).0 * model_ohms(span, span.neutral)
}

pub fn model_drop(built: Network, end: Size, phase: Phase) -> F64 {
  route(built, end).sum(span => model_span_drop(built, span, phase))
}

pub fn model_lowest_phase(built: Network, house: House) -> Phase {
  first_largest(model_phases(house), phase => model_drop(built, house.span, phase))
    else panic("a house has a phase")
}

pub fn model_span_ohms(span: Span) -> F64 {
  model_ohms(span, span.wire) + model_ohms(span, span.neutral)
}

pub fn model_loop_ohms(built: Network, end: Size) -> F64 {
  F64(built.generator.ohms) + route(built, end).sum(span => model_span_ohms(built.spans[span]))
}

// The lines that a technician would write for a village.
pub fn listed(built: Network) -> List<Text> {
  generator = built.generator
  var lines: List<Text> = ["generator hydro volts={generator.volts} ohms={generator.ohms}"]
  for gauge in Gauge.all {
    lines.push("wire {gauge.name} ohms-per-km={gauge.ohms_per_km} amps={gauge.amps}")
  }

  for span in built.spans {
    from = if span.upstream is some(upstream) { built.spans[upstream].pole } else { "hydro" }
    phases = span.phases.map(phase => phase.name).join("")
    fuse = if span.fuse is some(amps) { "fuse={amps}" } else { "" }
    wires = "wire={span.wire.name} neutral={span.neutral.name}"
    lines.push("pole {span.pole} from={from} metres={span.metres} {wires} phases={phases} {fuse}")
  }

  for house in built.houses {
    letters = model_phases(house).map(phase => phase.name).join("")
    place = "pole={built.spans[house.span].pole} phase={letters}"
    fixed = if house.is_fixed { "fixed=yes" } else { "" }
    lines.push("house {house.name} {place} watts={house.watts} {fixed}")
  }

  lines
}

// Every move that the rules offer, in the order that settles a tie.
pub fn model_moves(built: Network) -> List<Move> {
  var found = List<Move>()
  for at, house in built.houses {
    [from] = model_phases(house) else continue
    for to in built.spans[house.span].phases {
      if to == from or house.is_fixed { continue }
      found.push(Move { mover: :house(at), from, to })
    }
  }

  for at, span in built.spans {
    is_held = built.houses.any(house => house.is_fixed and route(built, house.span).has(at))
    if span.phases.size != 1 or is_held { continue }
    for to in Phase.all {
      if span.upstream is some(upstream) and not built.spans[upstream].phases.has(to) { continue }
      if to != span.phases[0] {
        found.push(Move { mover: :branch(at), from: span.phases[0], to })
      }
    }
  }

  found
}

// Makes a move as the technician would, by changing letters in the list and reading it again. The
// spans of `built` have to be in the order that reading gives them.
pub fn moved_in_list(built: Network, move: Move) -> Network {
  var headings = List<Text>()
  for at, span in built.spans {
    if move.mover is :branch(first) and route(built, at).has(first) {
      headings.push("pole {span.pole} ")
    }
  }

  for at, house in built.houses {
    is_moved = match move.mover {
      :house(moved) => moved == at
      :branch(first) => route(built, house.span).has(first)
    }

    if is_moved { headings.push("house {house.name} ") }
  }

  lines = listed(built).map(line => if headings.any(heading => line.starts_with(heading)) {
    line.replace("={move.from.name} ", "={move.to.name} ")
  } else {
    line
  })

  read_listing(lines.join("\n")).network
}

// What a move is chosen by, taken from the report's problems. It's exact, so that ties are ties:
// the shortfall is in thousandths of a drop's unit, and the imbalance in 3,000ths of a watt.
pub fn model_score(built: Network, chosen: limits.Limits) -> (Int, Int, i128, i128, Int) {
  nominal = units_per_volt(built.generator) * built.generator.volts
  lowest_allowed = nominal * (1000 - chosen.drop.units)
  var overloads = 0, dim_houses = 0, shortfall: i128 = 0, imbalance: i128 = 0, uneven_poles = 0
  for problem in all_problems(built, chosen) {
    match problem {
      :overloaded_generator(_, _) | :overloaded(_, _) | :undersized(_) => overloads += 1
      :dim(group) => for dim in group {
        dim_houses += 1
        shortfall += lowest_allowed - (nominal - dim.route.total) * 1000
      }
      :uneven_load(load) => for watts in [load.a, load.b, load.c] {
        distance = (watts * 3000 - total_watts(load) * 1000).abs()
        imbalance = max(imbalance, distance - total_watts(load) * chosen.imbalance.units)
      }
      :uneven_line(line) => uneven_poles += line.poles
      :unfused(_) | :blind(_) | :oversized(_) => {}
    }
  }

  (overloads, dim_houses, shortfall, imbalance, uneven_poles)
}

// For each house, the volts on its lowest phase and on its highest.
fn model_volt_ranges(built: Network) -> List<(F64, F64)> {
  drops = Phase.all.map(
    phase => List.filled_by(built.spans.size, at => model_span_drop(built, at, phase))
  )
  built.houses.map(house => {
    spans = route(built, house.span)
    lost = model_phases(house).map(phase => spans.sum(at => drops[Int(phase)][at]))
    volts = lost.map(drop => F64(built.generator.volts) - drop)
    (volts.min() else panic("a house has a phase"), volts.max() else panic("a house has a phase"))
  })
}

pub fn model_house_volts(built: Network) -> List<F64> {
  model_volt_ranges(built).map(((lowest, _)) => lowest)
}

fn model_neutral_size(built: Network, span: Size) -> F64 {
  (in_step, across) = model_neutral_amps(built, span, :a)
  (in_step * in_step + across * across).sqrt()
}

pub fn model_is_barred(before: Network, after: Network, chosen: limits.Limits, move: Move) -> Bool {
  lowest_allowed = F64(before.generator.volts) - share_of_volts(before, chosen.drop)
  had = model_house_volts(before)
  for at, volts in model_house_volts(after) {
    if not exceeds(lowest_allowed, volts) { continue }
    if not exceeds(lowest_allowed, had[at]) or had.all(any_had => exceeds(any_had, volts)) {
      return true
    }
  }

  highest_allowed = F64(before.generator.volts) + share_of_volts(before, chosen.drop)
  ranges = model_volt_ranges(before)
  for at, (lowest, highest) in model_volt_ranges(after) {
    (had_lowest, had_highest) = ranges[at]
    if exceeds(highest, had_highest) and exceeds(highest, highest_allowed) { return true }
    widest_allowed = max(had_highest - had_lowest, share_of_volts(before, chosen.gap))
    if exceeds(highest - lowest, widest_allowed) { return true }
  }

  for phase in Phase.all {
    most_allowed = max(model_generator_amps(before, phase), model_short_amps(before))
    if exceeds(model_generator_amps(after, phase), most_allowed) { return true }
  }

  for at, span in before.spans {
    if move.mover is :branch(first) and route(before, at).has(first) { continue }
    for phase in Phase.all {
      amps = model_amps(after, at, phase)
      if not exceeds(amps, model_amps(before, at, phase)) { continue }
      if exceeds(amps, F64(span.wire.amps)) { return true }
      if span.fuse is some(fuse) and exceeds(amps, F64(fuse)) { return true }
    }

    neutral = model_neutral_size(after, at)
    if exceeds(neutral, max(model_neutral_size(before, at), F64(span.neutral.amps))) { return true }
  }

  false
}
