import random
import ./electrical_model { exceeds, model_house_volts }
import ./estimates { units_per_volt }
import ./listing { read_listing }
import ./network { Phase }
import ./planner_model { model_best, model_score }
import ./village_lists { listed, moved_in_list }
import ./villages {
  Demand, Gauge, Hamlet, Length, Motor, Pole, Rating, Resident, Supply, pick, village,
}

fn expect_plan_matches_model(drawn: Network, limits: Limits, most: Size) {
  var built = read_listing(listed(drawn).join("\n")).network
  plan = plan_moves(built, limits, most)
  for at, step in plan.steps {
    expect model_best(built, limits, plan.steps[..at]) == step.move
    built = moved_in_list(built, step.move)
    expect step.dim_houses == model_score(built, limits).1

    lowest = model_house_volts(built).min() else panic("a move needs a house")
    said = F64(built.generator.volts) - F64(step.worst_drop) / F64(units_per_volt(built.generator))
    expect not exceeds(said, lowest) and not exceeds(lowest, said)
  }

  expect plan.after == built
  expect plan.is_cut_short == (model_best(built, limits, plan.steps) is not none)
  expect plan.steps.size == most or (plan.steps.size < most and not plan.is_cut_short)
}

type Few = Int where 1 <= it <= 4

test "a plan matches a model" (poles: Hamlet, supply: Supply, limits: Limits, most: Few) {
  expect_plan_matches_model(village(poles, supply), limits, most)
}

// Generated limits are mostly far from a village's figures, and half of its houses are fixed.
test "a plan matches a model where many moves help" (seed: u64, supply: Supply) {
  has_motors = each(false, true)
  var rng = random.new(seed), poles = List<Pole>()
  for _ in 0..6 {
    var residents = List<Resident>()
    for _ in 0..rng.below(4) {
      phase = pick(edit rng, [Phase.a, :a, :b, :c])
      demand = pick(edit rng, [Demand.empty, :lamps, :lamps, :cooker, :cooker])
      residents.push(Resident { phase, demand, is_fixed: rng.below(10) == 0 })
    }

    motor = Motor { demand: pick(edit rng, Demand.all) }
    poles.push(Pole {
      back: u8(rng.below(2)),
      length: pick(edit rng, Length.all),
      wire: pick(edit rng, Gauge.all),
      neutral: pick(edit rng, Gauge.all),
      dropped: if rng.below(2) == 0 { pick(edit rng, [Phase.b, :c]) } else { none },
      fuse: if rng.below(3) == 0 { pick(edit rng, Rating.all) } else { none },
      residents,
      motor: if has_motors and rng.below(2) == 0 { motor } else { none },
    })
  }

  expect_plan_matches_model(village(poles, supply), Limits {}, 1000)
}

fn planned(lines: Str) -> List<Move> {
  start = "generator g volts=200 ohms=0.1\nwire w ohms-per-km=1 amps=100\n"
  listing = read_listing(start + lines)
  plan_moves(listing.network, listing.limits, 1000).steps.map(step => step.move)
}

test "a tie goes to houses in the list's order, then to branches in the table's" {
  lines = """
    pole last from=hub metres=1 wire=w phases=A
    pole hub from=g metres=1 wire=w phases=ABC
    pole later from=hub metres=1 wire=w phases=A
    house Zoe pole=later phase=A watts=1000
    house Yan pole=last phase=A watts=1000
    house Xia pole=hub phase=A watts=1000
    """
  expect planned(lines)
    == [Move { mover: :house(2), from: :a, to: :b }, Move { mover: :branch(1), from: :a, to: :c }]
}

test "a dim house with no load is moved if that makes it bright" {
  lines = """
    pole p from=g metres=1000 wire=w phases=ABC
    house Mill pole=p phase=A watts=2000 fixed=yes
    house Shed pole=p phase=A watts=0
    """
  expect planned(lines) == [Move { mover: :house(1), from: :a, to: :b }]
}

// The plan leaves 1,100 W, 700 W and 1,000 W, which moving Dee on to B would even out further.
test "nothing moves twice" {
  lines = """
    limits imbalance=0
    pole p from=g metres=1 wire=w phases=ABC
    house Ana pole=p phase=C watts=400
    house Ben pole=p phase=B watts=400
    house Cai pole=p phase=A watts=1100
    house Dee pole=p phase=A watts=200
    house Eli pole=p phase=A watts=700
    """
  expect planned(lines) == [
    Move { mover: :house(4), from: :a, to: :b },
    Move { mover: :house(3), from: :a, to: :c },
    Move { mover: :house(1), from: :b, to: :c },
  ]
}

test "a village with no houses needs no moves" {
  expect planned("") == []
  expect planned("pole p from=g metres=1 wire=w phases=A") == []
}
