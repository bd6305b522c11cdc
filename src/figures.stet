// Writes numbers for people. Each is rounded toward trouble, so that one which is past its limit
// never looks as if it met it.
import ./estimates { nano_ohms_per_ohm, units_per_volt }
import ./network { Generator, Tenths }

fn scaled(units: i128, per_one: Int, places: Int) -> Text {
  require units >= 0

  "{units / per_one}.{Int(units % per_one).zero_pad(places)}"
}

fn tenths_down(amount: i128, divisor: i128) -> Text { scaled(amount * 10 / divisor, 10, 1) }

fn tenths_up(amount: i128, divisor: i128) -> Text {
  scaled((amount * 10 + divisor - 1) / divisor, 10, 1)
}

// A number as the technician would have listed it.
pub fn plain<D: Decimal>(number: D) -> Text { number.text().without_trailing_zeros() }

pub fn watts(count: Int) -> Text { "{count.with_commas()} W" }

pub fn percent(part: Int, whole: Int) -> Text { "{tenths_up(i128(part) * 100, whole)}%" }

pub fn ohms(nano_ohms: i128) -> Text { "{scaled((nano_ohms + 999_999) / 1_000_000, 1000, 3)} ohms" }

// The estimate is a straight line, which a hopeless load takes below zero.
pub fn volts_left(generator: Generator, drop: i128) -> Text {
  left = units_per_volt(generator) * generator.volts - drop
  if left < 0 { "no voltage" } else { "{tenths_down(left, units_per_volt(generator))} V" }
}

pub fn volts_lost(generator: Generator, drop: i128) -> Text {
  "{tenths_up(drop, units_per_volt(generator))} V"
}

type Thousandths = Decimal(3)

// Exactly this percentage of the generator's voltage.
pub fn share_of_volts(generator: Generator, share: Tenths) -> Text {
  "{plain(Thousandths.units(generator.volts * share.units))} V"
}

pub fn load_amps(generator: Generator, load_watts: Int) -> Text {
  "{tenths_up(load_watts, generator.volts)} A"
}

pub fn fault_amps(generator: Generator, loop_nano_ohms: i128) -> Text {
  "{tenths_down(generator.volts * nano_ohms_per_ohm, loop_nano_ohms)} A"
}

// Like `load_amps`, from the square of the watts.
pub fn root_load_amps(generator: Generator, watts_squared: i128) -> Text {
  square = watts_squared * 100
  var root = i128(F64(square).sqrt().to_int() else panic("a load is far below 2^63 watts"))
  while root * root < square { root += 1 }
  "{tenths_up(root, generator.volts * 10)} A"
}
