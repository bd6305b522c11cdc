// The ways to move load to another phase: a house by itself, or a branch with all that's on it.
//
// A branch is a one-phase span and everything beyond it. Nothing inside one has another phase to go
// to, so no two things that can move share a house, and no three-phase house is on a branch.
part proofs/moves

import ./network { Network, Phase, feeds, is_on_branch, is_rephased, phase_comes_from_upstream }

// A position in the network's houses, or that of a branch's first span.
pub type Mover = house(Size) | branch(Size)

pub data Move { mover: Mover, from: Phase, to: Phase }

pub fn Move.reversed(self) -> Move { Move { mover: @mover, from: @to, to: @from } }

pub spec fn takes_house(network: Network, mover: Mover, at: Int) -> Bool {
  match mover {
    :house(house) => at == house
    :branch(first) => is_on_branch(network, first, at)
  }
}

pub spec fn takes_span(network: Network, mover: Mover, at: Int) -> Bool {
  mover is :branch(first) and feeds(network.spans, first, at)
}

// Whether `after` is what `move` makes of `before`.
pub spec fn is_made(before: Network, move: Move, after: Network) -> Bool {
  is_rephased(
    before,
    after,
    move.to,
    at => takes_house(before, move.mover, at),
    at => takes_span(before, move.mover, at),
  )
}

// Whether what moves is on the old phase, and the new one is there to go to.
pub spec fn can_be_wired(network: Network, move: Move) -> Bool {
  match move.mover {
    :house(at) => at < network.houses.size
      and network.houses[at].hookup == :one(move.from)
      and network.spans[network.houses[at].span].phases.has(move.to)
    :branch(first) => first < network.spans.size
      and network.spans[first].phases.size == 1
      and network.spans[first].phases[0] == move.from
      and if network.spans[first].upstream is some(upstream) {
        network.spans[upstream].phases.has(move.to)
      }
  }
}

pub spec fn is_allowed(network: Network, move: Move) -> Bool {
  move.to != move.from and can_be_wired(network, move) and every at, house in network.houses {
    if takes_house(network, move.mover, at) { not house.is_fixed and house.hookup is :one(_) }
  }
}

// Houses come before branches, each in the network's order, and then the new phases in theirs.
pub fn possible_moves(network: Network) -> List<Move> {
  claim every move in result { is_allowed(network, move) }

  var moves = List<Move>()
  for at, house in network.houses {
    if house.is_fixed { continue }
    :one(from) = house.hookup else continue
    moves += moves_to(network.spans[house.span].phases, :house(at), from)
  }

  for at, span in network.spans {
    [from] = span.phases else continue
    proof a_branch_has_no_three_phase_house(network, at)
    onward = moves_to(network.phases_at(span.upstream), :branch(at), from)
    if not onward.is_empty() and is_movable(network, at) { moves += onward }
  }

  moves
}

fn moves_to(offered: [Phase], mover: Mover, from: Phase) -> List<Move> {
  claim every move in result {
    move.mover == mover and move.from == from and move.to != from and offered.has(move.to)
  }

  Phase.all.filter(to => to != from and offered.has(to)).map(to => Move { mover, from, to })
}

// A branch with no houses is left out too, since moving it would change nothing.
fn is_movable(network: Network, first: Size) -> Bool {
  claim if result {
    every at, house in network.houses { not (house.is_fixed and is_on_branch(network, first, at)) }
  }

  is_beyond = network.spans_beyond(first)
  network.houses.any(house => is_beyond[house.span])
    and not network.houses.any(house => is_beyond[house.span] and house.is_fixed)
}

pub fn make_move(edit network: Network, move: Move) {
  proved require can_be_wired(network, move)
  claim is_made(old network, move, network)

  match move.mover {
    :house(house) => network.move_house(house, move.to)
    :branch(first) => network.move_branch(first, move.to)
  }
}
