import ./villages { Pole, plain_pole, village }

test "a span belongs to the nearest fuse before it" {
  bare = plain_pole(0, [])
  line = village([
    bare,
    Pole { ..bare, fuse: :matched },
    bare,
    Pole { ..bare, fuse: :small },
    plain_pole(1, []),
  ])
  expect span_protection(line, Limits {}).map(found => found?.fuse.span) == [none, 1, 1, 3, 1]
}

// The loop has 0.5 ohms in the generator and 1.8 in the wire, so a fault draws 100 A.
test "a fault that draws exactly the multiple is noticed" {
  far = Pole { ..plain_pole(0, []), length: :long, wire: :medium, neutral: :medium, fuse: :matched }
  line = village([far, Pole { ..far, length: :short, fuse: none }])
  expect span_protection(line, Limits { fault: 2.5 }).map(found => found?.misses_fault)
    == [false, false]
  expect span_protection(line, Limits { fault: 2.6 }).map(found => found?.misses_fault)
    == [false, true]
}

// The loop has 2.3 ohms, so a fault draws 100 A.
test "the largest fuse that would notice a fault is rounded down" {
  hydro = Generator { name: "hydro", volts: 230, ohms: 1 }
  route = Route { total: 1_300_000_000, largest: 0, largest_part: 1_300_000_000 }
  expect largest_fuse(hydro, route, Limits { fault: 1.5 }) == 66.6
}

test "a fuse may match the wire's rating, but not exceed the neutral's" {
  matched = Pole { ..plain_pole(0, []), wire: :medium, neutral: :medium, fuse: :matched }
  line = village([matched, Pole { ..matched, neutral: :thin, fuse: none }])
  expect span_protection(line, Limits {}).map(found => found?.exceeds_wire) == [false, true]
}
