import ./electrical_model { model_drop, model_loop_ohms }
import ./villages { Pole, Resident, Supply, plain_pole, village }

fn volts_lost(built: Network, end: Size, phase: Phase) -> F64 {
  F64(drop_routes(built, phase)[end].total) / F64(units_per_volt(built.generator))
}

fn cookers(phases: [Phase]) -> Network {
  village([plain_pole(0, phases.map(phase => Resident { phase, demand: :cooker }))])
}

// A cooker draws 10 A, and each conductor of the span has 0.2 ohms.
test "drops that were worked out by hand" {
  expect volts_lost(cookers([:a]), 0, :a) == 4
  expect volts_lost(cookers([:a]), 0, :b) == -1
  expect volts_lost(cookers([:a, :b]), 0, :a) == 3
  expect volts_lost(cookers([:a, :b, :c]), 0, :c) == 2
}

test "estimates match a model with phase angles" (poles: List<Pole>, supply: Supply) {
  built = village(poles, supply)
  for end, route in fault_routes(built) {
    ohms = F64(fault_loop(built.generator, route)) / 1e9
    expect (ohms - model_loop_ohms(built, end)).abs() < 1e-9
    for phase in Phase.all {
      expect (volts_lost(built, end, phase) - model_drop(built, end, phase)).abs() < 1e-6
    }
  }
}
