// Why a move has just one outcome, and its reverse puts everything back.
part of moves

pub proof fn a_move_has_one_outcome(before: Network, move: Move, one: Network, other: Network) {
  require is_made(before, move, one), is_made(before, move, other)
  claim one == other

  prove every at in 0..one.spans.size { one.spans[at].phases == other.spans[at].phases }
  prove one.spans == other.spans
  prove one.houses == other.houses
}

pub proof fn a_move_can_be_reversed(before: Network, move: Move, after: Network) {
  require can_be_wired(before, move), is_made(before, move, after)
  claim can_be_wired(after, move.reversed())
  claim is_made(after, move.reversed(), before)

  if move.mover is :branch(first) {
    prove every end in 0..before.spans.size {
      feeds(after.spans, first, end) == feeds(before.spans, first, end)
    } by {
      feeding_ignores_phases(before.spans, after.spans, first, end)
    }

    prove every end in 0..before.spans.size {
      every phase in before.spans[end].phases {
        if feeds(before.spans, first, end) { phase == move.from }
      }
    } by {
      phase_comes_from_upstream(before.spans, first, end, phase)
    }
  }
}

proof fn feeding_ignores_phases(before: [Span], after: [Span], span: Int, end: Int) {
  require after.size == before.size
  require every at in 0..before.size { after[at].upstream == before[at].upstream }
  claim feeds(after, span, end) == feeds(before, span, end)
  decreases end

  if 0 <= end < before.size and before[end].upstream is some(upstream) and upstream < end {
    feeding_ignores_phases(before, after, span, upstream)
  }
}
