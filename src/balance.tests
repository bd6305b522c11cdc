import ./electrical_model { exceeds, first_largest, model_span_drops, route, share_of_volts }
import ./loads { generator_load }
import ./villages { Pole, Resident, Supply, plain_pole, village }

test "a phase may be exactly the limit above or below the average" {
  expect not is_uneven(Load { a: 1200, b: 1000, c: 800 }, Limits {})
  expect is_uneven(Load { a: 1201, b: 900, c: 899 }, Limits {})
  expect is_uneven(Load { a: 1101, b: 1100, c: 799 }, Limits {})
}

test "the imbalance that's allowed is the one that's listed" {
  expect not is_uneven(Load { a: 1125, b: 1000, c: 875 }, Limits { imbalance: 12.5 })
  expect is_uneven(Load { a: 1125, b: 1000, c: 875 }, Limits { imbalance: 12.4 })
  expect not is_uneven(Load { a: 1500, b: 1500, c: 0 }, Limits { imbalance: 100 })
  expect is_uneven(Load { a: 1500, b: 1500, c: 0 }, Limits { imbalance: 99.9 })
}

const cooker = Resident { phase: :a, demand: :cooker }

test "the generator carries every line" {
  lines = village([
    plain_pole(0, [cooker]),
    plain_pole(1, [cooker, Resident { phase: :c, demand: :lamps }]),
  ])
  expect generator_load(lines) == Load { a: 4600, b: 0, c: 301 }
}

test "poles beyond the same uneven span share a finding" {
  line = village([Pole { ..plain_pole(0, []), length: :long }, plain_pole(0, [cooker])])
  [uneven] = uneven_lines(line, Limits {}) else panic("expected one")
  widest = uneven.widest
  expect (uneven.poles, widest.end, widest.high, widest.low, widest.route.largest)
    == (2, 1, :b, :a, 0)
}

test "a spur with one phase isn't uneven, however dim" {
  spur = Pole { ..plain_pole(0, [cooker]), length: :long, dropped: :c }
  expect uneven_lines(village([Pole { ..plain_pole(0, []), dropped: :b }, spur]), Limits {}) == []
}

// Each conductor has 0.1 ohms. The mill's 40 A lowers A by 8 V and raises B by 2 V, and the
// same load at 120 V is 76.67 A, which parts them by 19.17 V, or 15.97%.
test "the gap that's allowed is the listed share of the generator's voltage" {
  mill = Pole {
    ..plain_pole(0, [Resident { ..cooker, demand: :mill }]),
    wire: :medium,
    neutral: :medium,
  }

  expect uneven_lines(village([mill]), Limits { gap: 4.4 }).size == 0
  expect uneven_lines(village([mill]), Limits { gap: 4.3 }).size == 1
  expect uneven_lines(village([mill], :low), Limits { gap: 16 }).size == 0
  expect uneven_lines(village([mill], :low), Limits { gap: 15.9 }).size == 1
}

test "uneven lines match a model" (poles: List<Pole>, supply: Supply, limits: Limits) {
  built = village(poles, supply)
  drops = model_span_drops(built)
  var blamed = List.filled(built.spans.size, List<(Size, F64)>())
  for end, span in built.spans {
    lost = PerPhase(phase => route(built, end).sum(at => drops.on(phase)[at]))
    high = first_largest(span.phases, phase => -lost.on(phase)) else panic("no phase")
    low = first_largest(span.phases, phase => lost.on(phase)) else panic("no phase")
    gap = lost.on(low) - lost.on(high)
    if not exceeds(gap, share_of_volts(built, limits.gap)) { continue }
    cause = first_largest(route(built, end), at => drops.on(low)[at] - drops.on(high)[at])
      else panic("a route has a span")
    blamed[cause].push((end, gap))
  }

  var expected = List<(Size, Size, Size)>()
  for cause, gaps in blamed {
    if first_largest(gaps, gap => gap.1) is some(widest) {
      expected.push((cause, gaps.size, widest.0))
    }
  }

  expect uneven_lines(built, limits)
      .map(line => (line.widest.route.largest, line.poles, line.widest.end))
    == expected
}
