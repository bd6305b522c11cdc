// A slow model of the planner: the moves on offer, the score, the bars and the best move.
import ./electrical_model {
  exceeds, model_amps, model_generator_amps, model_house_volts, model_neutral_size, model_phases,
  model_short_amps, model_volt_ranges, route, share_of_volts,
}
import ./estimates { units_per_volt }
import ./limits { Limits }
import ./loads { total_watts }
import ./moves { Move }
import ./network { Network, Phase }
import ./plans { Step }
import ./problems { all_problems }
import ./village_lists { moved_in_list }

// Every move that the rules offer, in the order that settles a tie.
pub fn model_moves(built: Network) -> List<Move> {
  var found = List<Move>()
  for at, house in built.houses {
    [from] = model_phases(house) else continue
    for to in built.spans[house.span].phases {
      if to == from or house.is_fixed { continue }
      found.push(Move { mover: :house(at), from, to })
    }
  }

  for at, span in built.spans {
    is_held = built.houses.any(house => house.is_fixed and route(built, house.span).has(at))
    if span.phases.size != 1 or is_held { continue }
    for to in Phase.all {
      if span.upstream is some(upstream) and not built.spans[upstream].phases.has(to) { continue }
      if to != span.phases[0] {
        found.push(Move { mover: :branch(at), from: span.phases[0], to })
      }
    }
  }

  found
}

// What a move is chosen by, taken from the report's problems. It's exact, so that ties are ties:
// the shortfall is in thousandths of a drop's unit, and the imbalance in 3,000ths of a watt.
pub fn model_score(built: Network, limits: Limits) -> (Int, Int, i128, i128, Int) {
  nominal = units_per_volt(built.generator) * built.generator.volts
  lowest_allowed = nominal * (1000 - limits.drop.units)
  var overloads = 0, dim_houses = 0, shortfall: i128 = 0, imbalance: i128 = 0, uneven_poles = 0
  for problem in all_problems(built, limits) {
    match problem {
      :overloaded_generator(_, _) | :overloaded(_, _) | :undersized(_) => overloads += 1
      :dim(group) => for dim in group {
        dim_houses += 1
        shortfall += lowest_allowed - (nominal - dim.route.total) * 1000
      }
      :uneven_load(load) => for watts in [load.a, load.b, load.c] {
        distance = (watts * 3000 - total_watts(load) * 1000).abs()
        imbalance = max(imbalance, distance - total_watts(load) * limits.imbalance.units)
      }
      :uneven_line(line) => uneven_poles += line.poles
      :unfused(_) | :blind(_) | :oversized(_) => {}
    }
  }

  (overloads, dim_houses, shortfall, imbalance, uneven_poles)
}

pub fn model_is_barred(before: Network, after: Network, limits: Limits, move: Move) -> Bool {
  lowest_allowed = F64(before.generator.volts) - share_of_volts(before, limits.drop)
  had = model_house_volts(before)
  for at, volts in model_house_volts(after) {
    if not exceeds(lowest_allowed, volts) { continue }
    if not exceeds(lowest_allowed, had[at]) or had.all(any_had => exceeds(any_had, volts)) {
      return true
    }
  }

  highest_allowed = F64(before.generator.volts) + share_of_volts(before, limits.drop)
  ranges = model_volt_ranges(before)
  for at, (lowest, highest) in model_volt_ranges(after) {
    (had_lowest, had_highest) = ranges[at]
    if exceeds(highest, had_highest) and exceeds(highest, highest_allowed) { return true }
    widest_allowed = max(had_highest - had_lowest, share_of_volts(before, limits.gap))
    if exceeds(highest - lowest, widest_allowed) { return true }
  }

  for phase in Phase.all {
    most_allowed = max(model_generator_amps(before, phase), model_short_amps(before))
    if exceeds(model_generator_amps(after, phase), most_allowed) { return true }
  }

  for at, span in before.spans {
    if move.mover is :branch(first) and route(before, at).has(first) { continue }
    for phase in Phase.all {
      amps = model_amps(after, at, phase)
      if not exceeds(amps, model_amps(before, at, phase)) { continue }
      if exceeds(amps, F64(span.wire.amps)) { return true }
      if span.fuse is some(fuse) and exceeds(amps, F64(fuse)) { return true }
    }

    neutral = model_neutral_size(after, at)
    if exceeds(neutral, max(model_neutral_size(before, at), F64(span.neutral.amps))) { return true }
  }

  false
}

// Tries each move in the list itself, and judges it by the report's problems.
pub fn model_best(built: Network, limits: Limits, taken: [Step]) -> Move? {
  helpful = model_moves(built)
    .filter(move => taken.all(step => step.move.mover != move.mover))
    .filter_map(move => {
      moved = moved_in_list(built, move)
      score = model_score(moved, limits)
      if score >= model_score(built, limits) or model_is_barred(built, moved, limits, move) {
        return none
      }

      (move, score)
    })

  helpful.sorted_by(choice => choice.1).first()?.0
}
