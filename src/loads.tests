import ./villages { Pole, Resident, model_watts, village }

fn pole(back: u8, residents: List<Resident>) -> Pole {
  Pole { back, length: :short, wire: :thin, neutral: :thin, dropped: none, fuse: none, residents }
}

test "a fork's two branches add up in the span before it" {
  lamps = Resident { phase: :a, demand: :lamps }
  cooker = Resident { phase: :b, demand: :cooker }
  fork = village([pole(0, [lamps]), pole(0, [lamps, cooker]), pole(1, [lamps])])
  expect span_loads(fork)
    == [Load { a: 903, b: 2300, c: 0 }, Load { a: 301, b: 2300, c: 0 }, Load { a: 301, b: 0, c: 0 }]
}

test "loads match a walk from each house to the generator" (poles: List<Pole>) {
  built = village(poles)
  for span, load in span_loads(built) {
    for phase in Phase.all { expect load.on(phase) == model_watts(built, span, phase) }
  }
}
