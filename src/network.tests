fn span_to(pole: Str, upstream: Size?, phases: List<Phase>) -> Span {
  wire = Wire { name: "thin", ohms_per_km: 2, amps: 40 }
  Span { pole, upstream, metres: 100, wire, neutral: wire, phases, fuse: none }
}

fn two_phase_line() -> Network {
  var network = Network.new(Generator { name: "hydro", volts: 230, ohms: 0.5 })
  network.add_span(span_to("p1", none, [:a, :b]))
  network.add_span(span_to("p2", 0, [:b]))
  network
}

test "a span is named by its ends" {
  expect two_phase_line().span_name(0) == "hydro -> p1"
  expect two_phase_line().span_name(1) == "p1 -> p2"
}

test "a phase that has ended can't start again further out" {
  var network = two_phase_line()
  expect network.add_span(span_to("p3", 1, [:a, :b])) fails MissingPhase { phase: :a }
  expect network.spans.size == 2
}

test "a house needs its phase at its pole" {
  var network = two_phase_line()
  network.add_house(House { name: "Ana", span: 1, phase: :b, watts: 300 })
  stranded = House { name: "Ben", span: 1, phase: :a, watts: 300 }
  expect network.add_house(stranded) fails MissingPhase { phase: :a }
  expect network.houses.map(house => house.name) == ["Ana"]
}
