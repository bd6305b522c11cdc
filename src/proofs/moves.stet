// Why a move has just one outcome, and its reverse puts everything back.
part of moves

pub proof fn a_move_has_one_outcome(before: Network, move: Move, one: Network, other: Network) {
  require is_made(before, move, one), is_made(before, move, other)
  claim one == other
}

pub proof fn a_move_can_be_reversed(before: Network, move: Move, after: Network) {
  require can_be_wired(before, move), is_made(before, move, after)
  claim can_be_wired(after, move.reversed())
  claim is_made(after, move.reversed(), before)

  if move.mover is :branch(first) {
    prove every end in 0..before.spans.size {
      feeds(after.spans, first, end) == feeds(before.spans, first, end)
    }

    prove every end in 0..before.spans.size {
      every phase in before.spans[end].phases {
        if feeds(before.spans, first, end) { phase == move.from }
      }
    } by {
      phase_comes_from_upstream(before.spans, first, end, phase)
    }
  }
}
