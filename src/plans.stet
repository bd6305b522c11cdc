// Plans moves one at a time, each the best that isn't barred. Another order might do better.
import ./bars { harm_does_not_build_up, is_barred, is_unharmed, sets_no_new_low }
import ./dim { drop_at }
import ./limits { Limits }
import ./moves {
  Move, a_move_can_be_reversed, a_move_has_one_outcome, is_allowed, is_made, make_move,
  possible_moves,
}
import ./network { Network, is_same_village }
import ./surveys { Survey, dim_count }

// A move, and how it leaves the houses.
pub data Step { move: Move, dim_houses: Int, worst_drop: i128 }

pub data Plan {
  steps: List<Step>,
  after: Network,  // The village with every step made.
  is_cut_short: Bool,
  stops: ProofOnly<List<Network>>,  // The village at first, and after each step.
}

// Whether every house is on its pole with its watts, each fixed one has its phase, and just the
// same ones have all three. A Network's own claim says that a house's phases reach it.
spec fn keeps_the_houses(before: Network, after: Network) -> Bool {
  is_same_village(before, after) and every at, house in before.houses {
    (after.houses[at].hookup is :all_three) == (house.hookup is :all_three)
      and if house.is_fixed { after.houses[at].hookup == house.hookup }
  }
}

// Whether a step that leads from `before` to `after` does no harm, and has the right figures.
spec fn ends_well(before: Network, step: Step, after: Network, limits: Limits) -> Bool {
  is_unharmed(before, after, limits)
    and sets_no_new_low(before, after, limits)
    and step.dim_houses == dim_count(after, limits)
    and (any house in 0..after.houses.size { drop_at(after, house) == step.worst_drop })
    and every house in 0..after.houses.size { drop_at(after, house) <= step.worst_drop }
}

spec fn is_step(before: Network, step: Step, after: Network, limits: Limits) -> Bool {
  is_allowed(before, step.move)
    and is_made(before, step.move, after)
    and ends_well(before, step, after, limits)
}

// Whether the steps lead from each stop to the next.
spec fn is_history(stops: [Network], steps: [Step], limits: Limits) -> Bool {
  stops.size == steps.size + 1
    and every at, step in steps { is_step(stops[at], step, stops[at + 1], limits) }
}

pub fn plan_moves(network: Network, limits: Limits, most: Size) -> Plan {
  claim is_history(result.stops, result.steps, limits)
  claim result.stops[0] == network and result.stops[result.steps.size] == result.after

  // The work can be left off at any point.
  claim every stop in result.stops {
    is_unharmed(network, stop, limits) and keeps_the_houses(network, stop)
  }

  claim result.steps.size <= most and if result.is_cut_short { result.steps.size == most }
  claim result.steps.all_distinct(step => step.move.mover)

  var plan = Plan { steps: [], after: network, is_cut_short: false, stops: proof_only([network]) }
  while best_step(plan.after, limits, plan.steps) is some(step) {
    invariant plan.stops[0] == network and plan.stops[plan.steps.size] == plan.after
    invariant every stop in plan.stops {
      is_unharmed(network, stop, limits) and keeps_the_houses(network, stop)
    }

    if plan.steps.size == most {
      plan.is_cut_short = true
      break
    }

    spec before = plan.after
    make_move(edit plan.after, step.move)
    proof harm_does_not_build_up(network, before, plan.after, limits)
    plan.steps.push(step)
    plan.stops = proof_only(plan.stops + [plan.after])
  }

  plan
}

spec fn can_follow(network: Network, limits: Limits, taken: [Step], step: Step) -> Bool {
  is_allowed(network, step.move)
    and (every earlier in taken { earlier.move.mover != step.move.mover })
    and every after: Network {
      if is_made(network, step.move, after) { ends_well(network, step, after, limits) }
    }
}

// Returns none if no move makes the village strictly better. A tie goes to the earlier move.
fn best_step(network: Network, limits: Limits, taken: [Step]) -> Step? {
  claim if result is some(step) { can_follow(network, limits, taken, step) }

  before = Survey(network, limits)
  var best: Step? = none, best_score = before.score

  // Undoing each move is far quicker than copying the network for it.
  var trial = copy network
  for move in possible_moves(network) {
    invariant trial == network

    // Only a move that has passed the bars is kept.
    invariant if best is some(step) { can_follow(network, limits, taken, step) }

    if taken.any(step => step.move.mover == move.mover) { continue }
    make_move(edit trial, move)
    spec moved = trial
    after = Survey(trial, limits)
    if after.score < best_score and not is_barred(network, before, trial, after, limits) {
      worst_drop = after.drops.max() else panic("a village with no houses can't get better")
      step = Step { move, dim_houses: after.score.dim_houses, worst_drop }
      prove every other: Network {
        if is_made(network, move, other) { ends_well(network, step, other, limits) }
      } by {
        a_move_has_one_outcome(network, move, moved, other)
      }

      best = step
      best_score = after.score
    }

    proof a_move_can_be_reversed(network, move, moved)
    make_move(edit trial, move.reversed())
    proof a_move_has_one_outcome(moved, move.reversed(), trial, network)
  }

  best
}
