// The ways to move load to another phase: a house by itself, or a branch with all that's on it.
//
// A branch is a one-phase span and everything beyond it. Nothing inside one has another phase to go
// to, so no two things that can move share a house.
import ./network { Network, Phase }

// A position in the network's houses, or that of a branch's first span.
pub type Mover = house(Size) | branch(Size)

pub data Move { mover: Mover, from: Phase, to: Phase }

pub fn Move.reversed(self) -> Move { Move { mover: @mover, from: @to, to: @from } }

// Houses come before branches, each in the network's order, and then the new phases in theirs.
pub fn possible_moves(network: Network) -> List<Move> {
  var moves = List<Move>()
  for at, house in network.houses {
    if house.is_fixed { continue }
    moves += moves_to(network.spans[house.span].phases, :house(at), house.phase)
  }

  for at, span in network.spans {
    [from] = span.phases else continue
    onward = moves_to(network.phases_at(span.upstream), :branch(at), from)
    if not onward.is_empty() and is_movable(network, at) { moves += onward }
  }

  moves
}

fn moves_to(offered: [Phase], mover: Mover, from: Phase) -> List<Move> {
  Phase.all.filter(to => to != from and offered.has(to)).map(to => Move { mover, from, to })
}

// A branch with no houses is left out too, since moving it would change nothing.
fn is_movable(network: Network, first: Size) -> Bool {
  is_beyond = network.spans_beyond(first)
  network.houses.any(house => is_beyond[house.span])
    and not network.houses.any(house => is_beyond[house.span] and house.is_fixed)
}

pub fn make_move(edit network: Network, move: Move) {
  match move.mover {
    :house(house) => network.move_house(house, move.to)
    :branch(first) => network.move_branch(first, move.to)
  }
}
