fn complaint(text: Str) -> Text {
  _ = read_entry(text) catch e { return e.message }
  "accepted"
}

test "each kind of line is read" {
  expect read_entry("  # a note") is none and read_entry("") is none
  expect read_entry("generator hydro volts=230 ohms=0.25")
    == Entry.generator(Generator { name: "hydro", volts: 230, ohms: 0.25 })
  expect read_entry("wire al16\tamps=70 ohms-per-km=1.91  # overhead")
    == Entry.wire(Wire { name: "al16", ohms_per_km: 1.91, amps: 70 })
  expect read_entry("house Ana  Ñusta pole=p#1 phase=b watts=0")
    == Entry.house(HouseEntry { name: "Ana Ñusta", pole: "p#1", hookup: :one(:b), watts: 0 })
  expect read_entry("limits drop=7.5% gap=4") == Entry.limits(Limits { drop: 7.5, gap: 4 })
  expect read_entry("limits fault=2.5 imbalance=30")
    == Entry.limits(Limits { fault: 2.5, imbalance: 30 })
}

test "a pole's neutral and fuse are optional" {
  line = "pole p from=g metres=80.5 wire=w phases=Ca"
  plain = PoleEntry {
    name: "p",
    from: "g",
    metres: 80.5,
    wire: "w",
    neutral: "w",
    phases: [:a, :c],
    fuse: none,
  }

  expect read_entry(line) == Entry.pole(plain)
  expect read_entry("{line} fuse=2.5 neutral=n")
    == Entry.pole(PoleEntry { ..plain, neutral: "n", fuse: 2.5 })
}

test "a house is fixed only if it says so" {
  line = "house Ana pole=p phase=A watts=1"
  free = HouseEntry { name: "Ana", pole: "p", hookup: :one(:a), watts: 1, is_fixed: false }
  expect read_entry(line) == Entry.house(free)
  expect read_entry("{line} fixed=no") == Entry.house(free)
  expect read_entry("{line} fixed=yes") == Entry.house(HouseEntry { ..free, is_fixed: true })

  other = each("maybe", "Yes", "NO", "y", "true", "1")
  expect complaint("{line} fixed={other}") == "fixed={other} should be yes or no"
}

test "a house may have all three phases, in any order and either case" {
  letters = each("ABC", "acb", "Bac", "bCA", "cab", "CBA")
  mill = HouseEntry { name: "Grain Mill", pole: "p", hookup: :all_three, watts: 1000 }
  line = "house Grain Mill pole=p phase={letters} watts=1000"
  expect read_entry(line) == Entry.house(mill)
  expect read_entry("{line} fixed=no") == Entry.house(mill)
  expect read_entry("{line} fixed=yes") == Entry.house(HouseEntry { ..mill, is_fixed: true })
}

test "any other run of letters is refused as a house's phase" {
  letters = each("N", "AA", "bc", "AAB", "AAA", "AaB", "ABD", "ABCA", "ABCN", "A,B,C", "AÑ")
  expect complaint("house Mill pole=p phase={letters} watts=1")
    == "phase={letters} should be A, B or C, or ABC for all three"
}

// The claims would let a reader refuse a good line.
test "any number in its range is accepted" (
  volts: Volts,
  ohms: Ohms,
  amps: Amps,
  metres: Metres,
  watts: Watts,
  limits: Limits,
) {
  expect read_entry("generator g volts={volts} ohms={ohms}")
    == Entry.generator(Generator { name: "g", volts, ohms })
  expect read_entry("wire w ohms-per-km={ohms} amps={amps}")
    == Entry.wire(Wire { name: "w", ohms_per_km: ohms, amps })
  expect read_entry("pole p from=g metres={metres} wire=w phases=A fuse={amps}")
      is some(:pole(pole))
    and (pole.metres, pole.fuse) == (metres, some(amps))
  expect read_entry("house h pole=p phase=C watts={watts}")
    == Entry.house(HouseEntry { name: "h", pole: "p", hookup: :one(:c), watts })

  Limits { drop, fault, imbalance, gap } = limits
  expect read_entry("limits drop={drop} fault={fault} imbalance={imbalance}% gap={gap}")
    == Entry.limits(limits)
}

test "a line of the wrong shape is refused" {
  expect complaint("hose Ana")
    == `a line starts with generator, wire, pole, house or limits, not "hose"`
  expect complaint("house Ana wats=3")
    == `"wats=" isn't one of this line's keys: pole, phase, watts, fixed`
  expect complaint("house Ana watts=3 watts=4") == "watts= is given twice"
  expect complaint("house Ana watts= 3") == "watts= needs a value, with no space before it"
  expect complaint("house Ana watts=3 kW") == `expected key=value with no spaces, not "kW"`
  expect complaint("limits 5") == `expected key=value with no spaces, not "5"`
  expect complaint("house Ana pole=p phase=A") == "this house needs watts="
  expect complaint("house pole=p phase=A watts=1") == "this house needs a name"
  expect complaint("pole top end from=g") == `a pole's name is one word, not "top end"`
}

test "a line that lacks a key is told which" {
  line = each(
    "generator g volts=230 ohms=1",
    "wire w ohms-per-km=1 amps=40",
    "pole p from=g metres=50 wire=w phases=A",
    "house h pole=p phase=A watts=1",
  )
  words = line.words().list()
  for word in words[2..] {
    expect complaint(line.replace(" {word}", "")) == "this {words[0]} needs {word.cut('=').0}="
  }
}

test "watts are whole and in range" {
  watts = each("-1", "1.5", "1.200", "1,200", "1e3", "10000001", "99999999999999999999999")
  expect complaint("house Ana pole=p phase=A watts={watts}")
    == "watts={watts} should be a whole number from 0 to 10000000"
}

test "a length is a plain number in range" {
  metres = each("0", "-5", ".", "1.200", "1,5", "1.2.3", "1e2", "80m", "100000.01", "9".repeat(30))
  expect complaint("pole p from=g wire=w phases=A metres={metres}")
    == "metres={metres} should be from 0.01 to 100000, with at most 2 decimal places"
}

test "other values are checked too" {
  expect complaint("generator g volts=0 ohms=1").starts_with("volts=0 should be")
  expect complaint("generator g volts=230 ohms=0").starts_with("ohms=0 should be")
  expect complaint("wire w ohms-per-km=1 amps=0").starts_with("amps=0 should be")
  expect complaint("limits fault=0.9").starts_with("fault=0.9 should be")
  expect complaint("limits drop=101").starts_with("drop=101 should be")
  expect complaint("house Ana pole=p phase=AB watts=1")
    == "phase=AB should be A, B or C, or ABC for all three"
  phases = each("AA", "ABN", "D")
  expect complaint("pole p from=g metres=1 wire=w phases={phases}")
    .starts_with("phases={phases} should be")
}

test "any kind of space parts two words, and can't join a number's digits" {
  space = each(" ", "\t", "\u{a0}", "\u{202f}", "\u{3000}")
  expect read_entry("house Ana Paz pole=p phase=A watts=1 # a note".replace(" ", space))
    == Entry.house(HouseEntry { name: "Ana Paz", pole: "p", hookup: :one(:a), watts: 1 })
  expect complaint("house Ana pole=p phase=A watts=1{space}200")
    == `expected key=value with no spaces, not "200"`
}

test "a name can't send commands to the terminal" {
  expect read_entry("house A\u{1b}[2J pole=p phase=A watts=1") is some(:house(house))
    and house.name == "A\u{fffd}[2J"
}
