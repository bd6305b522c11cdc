import ./electrical_model { route }
import ./listing { read_listing }
import ./planner_model { model_moves }
import ./village_lists { listed, moved_in_list }
import ./villages { Hamlet, plain_pole, village }

const forked = """
  generator g volts=230 ohms=1
  wire w ohms-per-km=1 amps=40
  pole fork from=g metres=50 wire=w phases=AC
  pole spur from=fork metres=50 wire=w phases=A
  pole tip from=spur metres=50 wire=w phases=A
  pole lone from=g metres=50 wire=w phases=B
  house Ana pole=tip phase=A watts=100
  house Ben pole=fork phase=C watts=200
  house Cai pole=lone phase=B watts=300
  """

const move_ben = Move { mover: :house(1), from: :c, to: :a }
const move_spur = Move { mover: :branch(1), from: :a, to: :c }

const move_lone = [
  Move { mover: :branch(3), from: :b, to: :a },
  Move { mover: :branch(3), from: :b, to: :c },
]

fn moves_in(text: Str) -> List<Move> { possible_moves(read_listing(text).network) }

test "a house needs another phase at its pole, and a branch at the one that feeds it" {
  expect moves_in(forked) == [move_ben, move_spur, move_lone[0], move_lone[1]]
}

test "a fixed house doesn't move, and nor does the branch that it's on" {
  expect moves_in(forked.replace("watts=200", "watts=200 fixed=yes"))
    == [move_spur, move_lone[0], move_lone[1]]
  expect moves_in(forked.replace("watts=100", "watts=100 fixed=yes"))
    == [move_ben, move_lone[0], move_lone[1]]
}

test "a three-phase house doesn't move, though it isn't fixed" {
  var built = village([plain_pole(0, [])])
  built.add_house(network.House { name: "Mill", span: 0, hookup: :all_three, watts: 6000 })
  expect possible_moves(built) == []
}

test "a branch with no houses isn't offered" {
  expect moves_in(forked.replace("house Cai", "# house Cai")) == [move_ben, move_spur]
}

test "a branch takes all its poles and houses with it" {
  var network = read_listing(forked).network
  make_move(edit network, move_spur)
  expect network == read_listing(forked.replace("=A\n", "=C\n").replace("=A ", "=C ")).network
}

fn has_a_house(built: Network, mover: Mover) -> Bool {
  :branch(first) = mover else return true
  built.houses.any(house => route(built, house.span).has(first))
}

test "moves match a model that edits the list, and can be undone" (poles: Hamlet) {
  built = read_listing(listed(village(poles)).join("\n")).network
  expect possible_moves(built) == model_moves(built).filter(move => has_a_house(built, move.mover))
  for move in model_moves(built) {
    var changed = copy built
    make_move(edit changed, move)
    expect changed == moved_in_list(built, move)
    make_move(edit changed, move.reversed())
    expect changed == built
  }
}
