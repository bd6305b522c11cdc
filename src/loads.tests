import ./electrical_model { model_watts }
import ./villages { Pole, Resident, plain_pole, village }

test "a fork's two branches add up in the span before it" {
  lamps = Resident { phase: :a, demand: :lamps }
  cooker = Resident { phase: :b, demand: :cooker }
  fork = village([plain_pole(0, [lamps]), plain_pole(0, [lamps, cooker]), plain_pole(1, [lamps])])
  expect span_loads(fork)
    == [Load { a: 903, b: 2300, c: 0 }, Load { a: 301, b: 2300, c: 0 }, Load { a: 301, b: 0, c: 0 }]
}

test "loads match a walk from each house to the generator" (poles: List<Pole>) {
  built = village(poles)
  for span, load in span_loads(built) {
    for phase in Phase.all { expect load.on(phase) == model_watts(built, span, phase) }
  }
}
