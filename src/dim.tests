import ./electrical_model {
  exceeds, first_largest, model_phases, model_span_drops, route, share_of_volts,
}
import ./villages { Pole, Resident, Supply, plain_pole, village }

fn names(built: Network, limits: Limits) -> List<List<Text>> {
  dim_houses_by_span(built, limits).map(group => group.map(dim => built.houses[dim.house].name))
}

const cooker = Resident { phase: :a, demand: :cooker }

test "houses on different branches and phases share the finding for their weak span" {
  trunk = Pole { ..plain_pole(0, []), length: :long }
  other_phase = Resident { ..cooker, phase: :b }
  spur = Pole { ..plain_pole(3, [Resident { ..cooker, phase: :c }]), length: :long }
  built = village([trunk, plain_pole(0, [cooker]), plain_pole(1, [other_phase]), spur])
  expect names(built, Limits {}) == [["h0", "h1"], [], [], ["h2"]]
}

// The mill draws 40 A through 0.575 ohms, which loses 23 V.
test "a house that's exactly at the limit isn't dim" {
  var built = Network.new(network.Generator { name: "hydro", volts: 230, ohms: 1 })
  wire = network.Wire { name: "w", ohms_per_km: 2.875, amps: 50 }
  built.add_span(network.Span {
    pole: "p",
    upstream: none,
    metres: 100,
    wire,
    neutral: wire,
    phases: [:a],
    fuse: none,
  })

  built.add_house(network.House { name: "mill", span: 0, hookup: :one(:a), watts: 9200 })
  expect names(built, Limits { drop: 10 }) == [[]]
  expect names(built, Limits { drop: 9.9 }) == [["mill"]]
}

test "an empty house is dim if its neighbours pull the voltage down" {
  far = Pole { ..plain_pole(0, [cooker, Resident { ..cooker, demand: :empty }]), length: :long }
  expect names(village([far]), Limits {}) == [["h0", "h1"]]
}

fn with_mill(poles: [Pole], watts: network.Watts) -> Network {
  var built = village(poles)
  span = built.spans.size - 1
  built.add_house(network.House { name: "mill", span, hookup: :all_three, watts })
  built
}

test "a three-phase house is judged by its lowest phase, and in a tie by the first" {
  (loaded, lowest): (List<Phase>, Phase) =
    each(([], :a), ([:b], :b), ([:c], :c), ([:a, :b], :a), ([:a, :c], :a), ([:b, :c], :b))
  residents = loaded.map(phase => Resident { ..cooker, phase })
  built = with_mill([Pole { ..plain_pole(0, residents), length: :long }], 6900)
  mills = dim_houses(built, Limits {}).filter(dim => built.houses[dim.house].name == "mill")
  expect mills.map(dim => dim.phase) == [lowest]
}

// A loses 80 V in the first span and gains 16 V in the second. B loses 40 V, and then 64 V.
test "a three-phase house is grouped by the span where its lowest phase loses most" {
  on_b = Resident { ..cooker, phase: :b }
  first = Pole { ..plain_pole(0, [cooker, cooker, cooker]), length: :long }
  second = Pole { ..plain_pole(0, [on_b, on_b]), length: :long }
  expect names(with_mill([first, second], 0), Limits {})
    == [["h0", "h1", "h2"], ["h3", "h4", "mill"]]
}

test "the groups match a model" (poles: List<Pole>, supply: Supply, limits: Limits) {
  built = village(poles, supply)
  allowed = share_of_volts(built, limits.drop)
  var expected = List.filled(built.spans.size, List<Text>())
  drops = model_span_drops(built)
  for house in built.houses {
    spans = route(built, house.span)
    lowest = first_largest(model_phases(house), phase => spans.sum(span => drops.on(phase)[span]))
      else panic("a house has a phase")
    lost = drops.on(lowest)
    if not exceeds(spans.sum(span => lost[span]), allowed) { continue }
    worst = first_largest(spans, span => lost[span]) else panic("a route has a span")
    expected[worst].push(house.name)
  }

  expect names(built, limits) == expected
}
