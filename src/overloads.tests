import ./electrical_model { exceeds, model_neutral_size, model_overloaded_phases }
import ./villages { Pole, Resident, Supply, plain_pole, village }

const cooker = Resident { phase: :a, demand: :cooker }
const fine = Overload { phases: [], neutral: false }

// Two cookers draw 20 A, which is the thin wire's rating.
test "a span may carry exactly its rating" {
  expect span_overloads(village([plain_pole(0, [cooker, cooker])])) == [fine]
  over = village([plain_pole(0, [cooker, cooker, Resident { phase: :a, demand: :lamps }])])
  expect span_overloads(over) == [Overload { phases: [:a], neutral: true }]
}

test "a thin neutral is overloaded only by uneven phases" {
  mills = Phase.all.map(phase => Resident { phase, demand: :mill })
  expect span_overloads(village([Pole { ..plain_pole(0, mills), wire: :thick }])) == [fine]
  expect span_overloads(village([Pole { ..plain_pole(0, mills[..2]), wire: :thick }]))
    == [Overload { phases: [], neutral: true }]
}

test "the busiest onward span depends on the phase" {
  both = [cooker, Resident { ..cooker, phase: :b }]
  fork = village([plain_pole(0, []), plain_pole(0, both), plain_pole(1, [cooker, cooker])])
  expect busiest_onward_spans(fork, :a) == [2, none, none]
  expect busiest_onward_spans(fork, :b) == [1, none, none]
  expect busiest_onward_spans(fork, :c) == [none, none, none]
}

test "of two onward spans that are as busy, the earlier is named" {
  fork = village([plain_pole(0, []), plain_pole(0, [cooker]), plain_pole(1, [cooker])])
  expect busiest_onward_spans(fork, :a) == [1, none, none]
}

test "overloads match a model" (poles: List<Pole>, supply: Supply) {
  built = village(poles, supply)
  for at, overload in span_overloads(built) {
    expect overload == Overload {
      phases: model_overloaded_phases(built, at),
      neutral: exceeds(model_neutral_size(built, at), F64(built.spans[at].neutral.amps)),
    }
  }
}
