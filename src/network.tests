fn span_to(pole: Str, upstream: Size?, phases: List<Phase>) -> Span {
  wire = Wire { name: "thin", ohms_per_km: 2, amps: 40 }
  Span { pole, upstream, metres: 100, wire, neutral: wire, phases, fuse: none }
}

fn two_phase_line() -> Network {
  var network = Network.new(Generator { name: "hydro", volts: 230, ohms: 0.5 })
  network.add_span(span_to("p1", none, [:a, :b]))
  network.add_span(span_to("p2", 0, [:b]))
  network
}

test "a span is named by its ends" {
  expect two_phase_line().span_name(0) == "hydro -> p1"
  expect two_phase_line().span_name(1) == "p1 -> p2"
}

test "a phase that has ended can't start again further out" {
  var network = two_phase_line()
  expect network.add_span(span_to("p3", 1, [:a, :b])) fails MissingPhase { phase: :a }
  expect network.spans.size == 2
}

test "a house needs its phase at its pole" {
  var network = two_phase_line()
  network.add_house(House { name: "Ana", span: 1, hookup: :one(:b), watts: 300 })
  stranded = House { name: "Ben", span: 1, hookup: :one(:a), watts: 300 }
  expect network.add_house(stranded) fails MissingPhase { phase: :a }
  expect network.houses.map(house => house.name) == ["Ana"]
}

const mill = House { name: "Mill", span: 0, hookup: :all_three, watts: 6000 }

test "a three-phase house needs all three at its pole" {
  var network = two_phase_line()
  expect network.add_house(mill) fails MissingPhase { phase: :c }
  expect network.add_house(House { ..mill, span: 1 }) fails MissingPhase { phase: :a }
  expect network.houses == []
}

fn shares(watts: Watts) -> List<Int> {
  Phase.all.map(phase => Int(House { ..mill, watts }.watts_on(phase)))
}

test "a three-phase house's odd watts go to A and then to B" {
  expect shares(6000) == [2000, 2000, 2000]
  expect shares(1000) == [334, 333, 333] and shares(2000) == [667, 667, 666]
  expect shares(0) == [0, 0, 0] and shares(1) == [1, 0, 0]
  expect shares(10_000_000) == [3_333_334, 3_333_333, 3_333_333]
}
