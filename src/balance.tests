import ./loads { generator_load }
import ./villages { Pole, Resident, model_drop, model_span_drop, plain_pole, route, village }

test "a phase may be exactly the limit above or below the average" {
  expect not is_uneven(Load { a: 1200, b: 1000, c: 800 }, Limits {})
  expect is_uneven(Load { a: 1201, b: 900, c: 899 }, Limits {})
  expect is_uneven(Load { a: 1101, b: 1100, c: 799 }, Limits {})
}

const cooker = Resident { phase: :a, demand: :cooker }

test "the generator carries every line" {
  lines = village([
    plain_pole(0, [cooker]),
    plain_pole(1, [cooker, Resident { phase: :c, demand: :lamps }]),
  ])
  expect generator_load(lines) == Load { a: 4600, b: 0, c: 301 }
}

test "poles beyond the same uneven span share a finding" {
  line = village([Pole { ..plain_pole(0, []), length: :long }, plain_pole(0, [cooker])])
  [uneven] = uneven_lines(line, Limits {}) else panic("expected one")
  widest = uneven.widest
  expect (uneven.poles, widest.end, widest.high, widest.low, widest.route.largest)
    == (2, 1, :b, :a, 0)
}

test "a spur with one phase isn't uneven, however dim" {
  spur = Pole { ..plain_pole(0, [cooker]), length: :long, dropped: :c }
  expect uneven_lines(village([Pole { ..plain_pole(0, []), dropped: :b }, spur]), Limits {}) == []
}

fn microvolts(volts: F64) -> F64 { (volts * 1e6).round() }

test "uneven lines match a model" (poles: List<Pole>) {
  built = village(poles)
  var blamed = List.filled(built.spans.size, List<(Size, F64)>())
  for end, span in built.spans {
    high =
      span.phases.min_by(phase => microvolts(model_drop(built, end, phase))) else panic("no phase")
    low = span.phases.min_by(phase => -microvolts(model_drop(built, end, phase)))
      else panic("no phase")
    gap = microvolts(model_drop(built, end, low) - model_drop(built, end, high))
    if gap <= microvolts(11.5) { continue }
    cause = route(built, end).min_by(
      at => microvolts(model_span_drop(built, at, high) - model_span_drop(built, at, low))
    ) else panic("a route has a span")
    blamed[cause].push((end, gap))
  }

  var expected = List<(Size, Size, Size)>()
  for cause, gaps in blamed {
    if gaps.min_by(gap => -gap.1) is some(widest) { expected.push((cause, gaps.size, widest.0)) }
  }

  expect uneven_lines(built, Limits {})
      .map(line => (line.widest.route.largest, line.poles, line.widest.end))
    == expected
}
