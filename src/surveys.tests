import ./estimates { units_per_volt }
import ./planner_model { model_score }
import ./villages { Hamlet, Pole, Resident, Supply, plain_pole, village }

const mill = Resident { phase: :a, demand: :mill }

// The mill's 40 A loses 16 V in 0.4 ohms, which is 2.2 V too much, and leaves A 20 V below B and C.
// The average phase has 3,066.7 W and may have 3,680 W, so A is 5,520 W beyond the limit.
test "a score that was worked out by hand" {
  built = village([Pole { ..plain_pole(0, [mill]), fuse: :small }])
  expect Survey(built, Limits {}).score == Score {
    overloads: 2,
    dim_houses: 1,
    shortfall: units_per_volt(built.generator) * 22 / 10,
    imbalance: 5520 * 3000,
    uneven_poles: 1,
  }
}

test "each part of a score counts for more than all those after it" {
  rising = [
    Score { overloads: 0, dim_houses: 0, shortfall: 0, imbalance: 0, uneven_poles: 9 },
    Score { overloads: 0, dim_houses: 0, shortfall: 0, imbalance: 9, uneven_poles: 8 },
    Score { overloads: 0, dim_houses: 0, shortfall: 9, imbalance: 8, uneven_poles: 7 },
    Score { overloads: 0, dim_houses: 9, shortfall: 8, imbalance: 7, uneven_poles: 6 },
    Score { overloads: 9, dim_houses: 8, shortfall: 7, imbalance: 6, uneven_poles: 5 },
  ]
  for at in 1..rising.size { expect rising[at - 1] < rising[at] }
}

test "a score counts what the report finds" (poles: Hamlet, supply: Supply, limits: Limits) {
  built = village(poles, supply)
  Score { overloads, dim_houses, shortfall, imbalance, uneven_poles } = Survey(built, limits).score
  expect (overloads, dim_houses, shortfall * 1000, imbalance, uneven_poles)
    == model_score(built, limits)
}
