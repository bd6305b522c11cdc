test "each phase keeps its own value" {
  letters = PerPhase(phase => phase.letter)
  expect letters == PerPhase { a: "A", b: "B", c: "C" }
  for phase in Phase.all { expect letters.on(phase) == phase.letter }
}

test "of phases that tie for the largest or the smallest, the earlier is chosen" {
  values = PerPhase { a: each(0..3), b: each(0..3), c: each(0..3) }
  expect values.largest_phase() == Phase.all.sorted_by(phase => -values.on(phase))[0]
  expect values.smallest_phase() == Phase.all.sorted_by(phase => values.on(phase))[0]
}
