// Why a move takes no three-phase house, has just one outcome, and is undone by its reverse.
part of moves

proof fn a_branch_has_no_three_phase_house(network: Network, first: Size) {
  require first < network.spans.size, network.spans[first].phases.size == 1
  claim every at, house in network.houses {
    if is_on_branch(network, first, at) { house.hookup is :one(_) }
  } by {
    if is_on_branch(network, first, at) and house.hookup is :all_three {
      phase_comes_from_upstream(network.spans, first, house.span, :a)
      phase_comes_from_upstream(network.spans, first, house.span, :b)
    }
  }
}

pub proof fn a_move_has_one_outcome(before: Network, move: Move, one: Network, other: Network) {
  require is_made(before, move, one), is_made(before, move, other)
  claim one == other
}

pub proof fn a_move_can_be_reversed(before: Network, move: Move, after: Network) {
  require can_be_wired(before, move), is_made(before, move, after)
  claim can_be_wired(after, move.reversed())
  claim is_made(after, move.reversed(), before)

  if move.mover is :branch(first) {
    prove every end in 0..before.spans.size {
      feeds(after.spans, first, end) == feeds(before.spans, first, end)
    }

    prove every end in 0..before.spans.size {
      every phase in before.spans[end].phases {
        if feeds(before.spans, first, end) { phase == move.from }
      }
    } by {
      phase_comes_from_upstream(before.spans, first, end, phase)
    }
  }
}
