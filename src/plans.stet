// Plans moves one at a time, each the best that isn't barred. Another order might do better.
import ./bars { is_barred }
import ./limits { Limits }
import ./moves { Move, make_move, possible_moves }
import ./network { Network }
import ./surveys { Survey }

// A move, and how it leaves the houses.
pub data Step { move: Move, dim_houses: Int, worst_drop: i128 }

// `after` is the village with every step made.
pub data Plan { steps: List<Step>, after: Network, is_cut_short: Bool }

pub fn plan_moves(network: Network, limits: Limits, most: Size) -> Plan {
  var plan = Plan { steps: [], after: network, is_cut_short: false }
  while best_step(plan.after, limits, plan.steps) is some(step) {
    if plan.steps.size == most {
      plan.is_cut_short = true
      break
    }

    make_move(edit plan.after, step.move)
    plan.steps.push(step)
  }

  plan
}

// Returns none if no move makes the village strictly better. A tie goes to the earlier move.
fn best_step(network: Network, limits: Limits, taken: [Step]) -> Step? {
  before = Survey(network, limits)
  var best: Step? = none, best_score = before.score

  // Undoing each move is far quicker than copying the network for it.
  var trial = copy network
  for move in possible_moves(network) {
    if taken.any(step => step.move.mover == move.mover) { continue }
    make_move(edit trial, move)
    after = Survey(trial, limits)
    if after.score < best_score and not is_barred(network, before, trial, after, limits) {
      worst_drop = after.drops.max() else panic("a village with no houses can't get better")
      best = Step { move, dim_houses: after.score.dim_houses, worst_drop }
      best_score = after.score
    }

    make_move(edit trial, move.reversed())
  }

  best
}
