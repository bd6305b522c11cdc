import ./listing { read_listing }
import ./moves { Move, make_move, possible_moves }
import ./planner_model { model_is_barred }
import ./villages { Hamlet, Supply, village }

fn bars(network: Network, limits: Limits, move: Move) -> Bool {
  var moved = copy network
  make_move(edit moved, move)
  is_barred(network, Survey(network, limits), moved, Survey(moved, limits), limits)
}

// At 200 V, the thin wire carries 2,000 W. A house may lose 12 V, and in 1,000 m of either wire it
// loses 1 V for each 100 W on its phase, less a quarter of that for each 100 W on the others.
const start = """
  generator g volts=200 ohms=0.1
  wire thick ohms-per-km=1 amps=100
  wire thin ohms-per-km=1 amps=10
  """

// Whether the first house is barred from going from A to B, when they're all on one pole.
fn bars_first(span: Str, houses: [(Str, Int)], limits: Limits = Limits {}) -> Bool {
  var text = "{start}\npole p from=g phases=ABC {span}"
  for at, (phase, watts) in houses { text.add("\nhouse h{at} pole=p phase={phase} watts={watts}") }
  bars(read_listing(text).network, limits, Move { mover: :house(0), from: :a, to: :b })
}

test "a move may take a house to the limit, but not make it dim" {
  span = "metres=1000 wire=thick"
  expect not bars_first(span, [("A", 1000), ("B", 600), ("A", 1600)])
  expect bars_first(span, [("A", 1000), ("B", 601), ("A", 1600)])
}

test "a dim house may get dimmer, but only down to the lowest voltage that there was" {
  span = "metres=1000 wire=thick"
  expect not bars_first(span, [("A", 1000), ("B", 3000), ("A", 3000)])
  expect bars_first(span, [("A", 1000), ("B", 3001), ("A", 3000)])
}

// The mill's own 2,700 W loses 9 V. Its lowest phase loses 1.75 V more on A, and then 3 V on B.
test "a three-phase house is judged by whichever phase is lowest after the move" {
  lines = """
    {start}
    pole p from=g metres=1000 wire=thick phases=ABC
    pole q from=p metres=1000 wire=thick phases=ABC
    house Ana pole=p phase=A watts=200
    house Ben pole=p phase=B watts=100
    """
  move = Move { mover: :house(0), from: :a, to: :b }
  with_mill = "{lines}\nhouse Mill pole=q phase=ABC watts="
  expect not bars(read_listing("{with_mill}2700").network, Limits {}, move)
  expect bars(read_listing("{with_mill}2703").network, Limits {}, move)
}

// 4,800 W on the other phases lifts B by 12 V.
test "a move may take a house up to the limit, but not above it" {
  span = "metres=1000 wire=thick"
  expect not bars_first(span, [("A", 0), ("A", 2400), ("C", 2400)])
  expect bars_first(span, [("A", 0), ("A", 2401), ("C", 2400)])
}

// The move takes the second house from 1.5 V above the generator to 12 V above it.
test "a move may not lift another house too high" {
  span = "metres=1000 wire=thick"
  expect not bars_first(span, [("A", 840), ("A", 0), ("C", 3960)])
  expect bars_first(span, [("A", 841), ("A", 0), ("C", 3960)])
}

// C is 16 V above the generator, before and after.
test "a house that's too high may stay as it is" {
  expect not bars_first("metres=1000 wire=thick", [("A", 100), ("A", 3150), ("B", 3150), ("C", 0)])
}

// At first the mill's highest phase is B, 17.5 V above the generator. After the move it's A.
test "a three-phase house is too high by whichever phase is highest, before and after" {
  span = "metres=1000 wire=thick"
  any_gap = Limits { gap: 100 }
  expect not bars_first(span, [("A", 1000), ("C", 6000), ("ABC", 0)], any_gap)
  expect bars_first(span, [("A", 1000), ("B", 1), ("C", 6000), ("ABC", 0)], any_gap)
}

// The phases may be 10 V apart, which takes a difference of 800 W.
test "a move may widen a mill's gap to the limit, but not beyond it" {
  span = "metres=1000 wire=thick"
  expect not bars_first(span, [("A", 400), ("B", 400), ("ABC", 0)])
  expect bars_first(span, [("A", 400), ("B", 401), ("ABC", 0)])
  expect not bars_first(span, [("A", 400), ("B", 401), ("C", 0)])
}

test "a mill's gap that's over the limit may stay as wide, between other phases" {
  span = "metres=1000 wire=thick"
  expect not bars_first(span, [("A", 1000), ("ABC", 0)])
  expect bars_first(span, [("A", 1000), ("B", 1), ("ABC", 0)])
}

test "a move may fill a wire or a fuse, but not overload it" {
  span = each("metres=1 wire=thin neutral=thick", "metres=1 wire=thick fuse=10")
  expect not bars_first(span, [("A", 1000), ("B", 1000), ("A", 5000)])
  expect bars_first(span, [("A", 1000), ("B", 1001), ("A", 5000)])
  expect bars_first(span, [("A", 1), ("B", 3000), ("A", 5000)])
  expect not bars_first(span, [("A", 0), ("B", 3000), ("A", 5000)])
}

test "a move may fill a neutral, but not add to one that's then overloaded" {
  span = "metres=1 wire=thick neutral=thin"
  expect not bars_first(span, [("A", 1000), ("B", 1000)])
  expect bars_first(span, [("A", 1000), ("B", 1001)])
  expect not bars_first(span, [("A", 1000), ("B", 5000), ("A", 5000)])
  expect bars_first(span, [("A", 1000), ("B", 5001), ("A", 5000)])
}

// A dead short draws 2,000 A, which is 400,000 W. The branch's own wire doesn't bar it.
test "a move may fill a generator's phase, but not add to one that's then overloaded" {
  (moved, on_b, is_refused) =
    each((1000, 399_000, false), (1001, 399_000, true), (1, 500_000, true), (0, 500_000, false))
  lines = """
    {start}
    pole p from=g metres=0.01 wire=thick phases=A
    pole q from=g metres=0.01 wire=thick phases=AB
    house Ana pole=p phase=A watts={moved}
    house Ben pole=q phase=A watts=600000
    house Cai pole=q phase=B watts={on_b}
    """
  move = Move { mover: :branch(0), from: :a, to: :b }
  expect bars(read_listing(lines).network, Limits {}, move) == is_refused
}

test "a branch's own wires and fuses carry the same as before" {
  lines = """
    {start}
    pole p from=g metres=1 wire=thin phases=A fuse=6
    pole q from=p metres=1 wire=thin phases=A fuse=6
    house Mill pole=q phase=A watts=5000
    """
  move = Move { mover: :branch(0), from: :a, to: :b }
  expect not bars(read_listing(lines).network, Limits {}, move)
}

test "the bar matches a model" (poles: Hamlet, supply: Supply, limits: Limits) {
  built = village(poles, supply)
  for move in possible_moves(built) {
    var moved = copy built
    make_move(edit moved, move)
    expect bars(built, limits, move) == model_is_barred(built, moved, limits, move)
  }
}
