import ./villages { plain_pole, village }

test "each branch has its own total, and a tie goes to the span nearer the generator" {
  fork = village([plain_pole(0, []), plain_pole(0, []), plain_pole(1, []), plain_pole(0, [])])
  expect follow_outward(fork, [5, 5, 7, -2]) == [
    Route { total: 5, largest: 0, largest_part: 5 },
    Route { total: 10, largest: 0, largest_part: 5 },
    Route { total: 12, largest: 2, largest_part: 7 },
    Route { total: 10, largest: 2, largest_part: 7 },
  ]
}
