// Builds networks for the tests, from plain values that can be generated.
import random
import ./network { Amps, Generator, House, Metres, Network, Ohms, Phase, Span, Volts, Wire }

// With few choices, ties are common, and so are networks on each side of every limit. Each
// table has a row that uses all of its type's decimal places.
pub table Supply | volts: Volts | ohms: Ohms {
  usual          | 230          | 0.5
  low            | 120          | 0.0375
  high           | 401          | 2.1003
  weak           | 230          | 11.5
}

pub table Gauge | ohms_per_km: Ohms | amps: Amps {
  thin          | 4                 | 20
  medium        | 2                 | 40
  thick         | 1                 | 80
  salvaged      | 1.9137            | 22.9
}

pub table Length | metres: Metres {
  short          | 50
  middling       | 100
  long           | 400
  paced          | 137.45
}

pub table Rating | amps: Amps {
  small          | 10
  matched        | 40
  large          | 100
  rewired        | 22.5
}

pub table Demand | watts: Int {
  empty          | 0
  lamps          | 301
  cooker         | 2300
  mill           | 9200
}

pub data Resident { phase: Phase, demand: Demand, is_fixed: Bool = false }

// A house on all three phases.
pub data Motor { demand: Demand, is_fixed: Bool = false }

pub data Pole {
  back: u8,  // Chooses which earlier pole feeds this one, counting back from the latest.
  length: Length,
  wire: Gauge,
  neutral: Gauge,
  dropped: Phase?,  // A phase that ends before this span, unless it's the only one.
  fuse: Rating?,
  residents: List<Resident>,  // Those whose phase doesn't reach the pole are left out.
  motor: Motor? = none,       // It's left out unless the pole has all three phases.
}

pub type Hamlet = List<Pole> where it.size <= 12

pub fn plain_pole(back: u8, residents: List<Resident>) -> Pole {
  Pole { back, length: :short, wire: :thin, neutral: :thin, dropped: none, fuse: none, residents }
}

pub fn pick<T: Copy>(edit rng: random.Rng, items: [T]) -> T { items[rng.below(items.size)] }

fn Gauge.wire(self) -> Wire { Wire { name: @name, ohms_per_km: @ohms_per_km, amps: @amps } }

pub fn village(poles: [Pole], supply: Supply = :usual) -> Network {
  var built = Network.new(Generator { name: "hydro", volts: supply.volts, ohms: supply.ohms })
  for at, pole in poles {
    upstream = Size.of(at - 1 - Int(pole.back) % (at + 1))
    offered: List<Phase> = if upstream is some(up) { built.spans[up].phases } else { [:a, :b, :c] }
    phases = offered.filter(phase => offered.size == 1 or pole.dropped != phase)
    built.add_span(Span {
      pole: "p{at}",
      upstream,
      metres: pole.length.metres,
      wire: pole.wire.wire(),
      neutral: pole.neutral.wire(),
      phases,
      fuse: pole.fuse?.amps,
    })

    if pole.motor is some(Motor { demand, is_fixed }) and phases.size == 3 {
      name = "h{built.houses.size}"
      built.add_house(House { name, span: at, hookup: :all_three, watts: demand.watts, is_fixed })
    }

    for resident in pole.residents {
      if not phases.has(resident.phase) { continue }
      name = "h{built.houses.size}"
      Resident { phase, demand, is_fixed } = resident
      built.add_house(House { name, span: at, hookup: :one(phase), watts: demand.watts, is_fixed })
    }
  }

  built
}
