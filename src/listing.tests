import random
import ./village_lists { listed }
import ./villages { Pole, Supply, village }

const start = "generator g volts=230 ohms=1\nwire w ohms-per-km=2 amps=40\n"

fn pole(name: Str, from: Str, phases: Str = "ABC") -> Text {
  "pole {name} from={from} metres=50 wire=w phases={phases}"
}

// The first of `lines` is line 3.
fn complaints(lines: [Text]) -> List<Text> {
  _ = read_listing(start + lines.join("\n")) catch e {
    return e.mistakes.map(mistake => "{mistake.line else 0}: {mistake.message}")
  }

  []
}

test "a branch is followed to its end before the next" {
  lines = [pole("left", "fork"), pole("right", "fork"), pole("far", "left"), pole("fork", "g")]
  spans = read_listing(start + lines.join("\n")).network.spans
  expect spans.map(span => span.pole) == ["fork", "left", "far", "right"]
}

test "any line ending will do, and so will a byte-order mark" {
  ending = each("\n", "\r\n", "\r", "\u{b}", "\u{c}", "\u{85}", "\u{2028}", "\u{2029}")
  text = "\u{feff}{start}# a note\nlimits drop=8\n".replace("\n", ending)
  expect read_listing(text).limits == Limits { drop: 8 }
  expect complaints(["# a note{ending}pole"]) == ["4: this pole needs a name"]
}

test "a comment doesn't hide the house that an editor shows on the next line" {
  soft_break = each("\u{b}", "\u{c}", "\u{85}", "\u{2028}", "\u{2029}")
  text = "{start}{pole("p", "g")}\n# new this year{soft_break}house Mill pole=p phase=A watts=9000"
  expect read_listing(text).network.houses.map(house => house.name) == ["Mill"]
}

test "an empty list has no generator" {
  expect read_listing("") fails Refused { mistakes: [Mistake { line: none, .. }] }
}

test "nothing may be listed twice" {
  house = "house Ana pole=p phase=A watts=1"
  expect complaints([
    start.trim(),
    pole("p", "g"),
    pole("p", "g"),
    house,
    house,
    "limits",
    "limits",
    "pole",
  ])
    == [
      "3: there's already a generator on line 1",
      "4: wire w is already on line 2",
      "6: pole p is already on line 5",
      "8: house Ana is already on line 7",
      "10: the limits are already on line 9",
      "11: this pole needs a name",
    ]
}

// An accent may be part of its letter or follow it, and word processors have other kinds of space.
test "a name is the same however its accents and spaces were typed" {
  (first, again) = each(
    ("Jos\u{e9} Paz", "Jose\u{301} Paz"),
    ("Jos\u{e9} Paz", "Jos\u{e9}\u{a0}Paz"),
    ("Jos\u{e9}", "Jos\u{e9}\u{202f}"),
  )
  houses = [first, again].map(name => "house {name} pole=p phase=A watts=1")
  expect complaints([pole("p", "g")] + houses) == ["5: house {first} is already on line 4"]
}

test "a pole is found however its accents were typed" {
  (whole, parted) = ("Pe\u{f1}a", "Pen\u{303}a")
  expect complaints([pole(whole, "g"), pole("q", parted)]) == []
  expect complaints([pole(whole, "g"), pole(parted, "g")])
    == ["4: pole {whole} is already on line 3"]
  expect complaints([pole(whole, "g"), pole("q", "Pena")])
    == ["4: no pole or generator is called Pena"]
}

test "every name has to stand for something" {
  expect complaints([
    "house Ana pole=q phase=A watts=1",
    "house Ben pole=g phase=A watts=1",
    "pole p from=x metres=1 wire=v phases=A",
    "{pole("g", "g")} neutral=n",
  ])
    == [
      "3: no pole is called q",
      "4: a house can't be on the generator itself: list its cable as a pole",
      "5: no pole or generator is called x",
      "5: no wire is called v",
      "6: pole g has the generator's name",
      "6: no wire is called n",
    ]
}

test "a loop is refused" {
  loop_of = "never reaches the generator: following from= leads into a loop"
  expect complaints([pole("p", "q"), pole("q", "p"), pole("r", "r"), pole("s", "g")])
    == ["3: pole p {loop_of}", "4: pole q {loop_of}", "5: pole r {loop_of}"]
}

test "a phase that's missing upstream is refused where it's first needed" {
  expect complaints([
    "house Ana pole=p phase=C watts=1",
    pole("p", "g", "AB"),
    pole("q", "p", "BC"),
    pole("r", "q", "C"),
    "house Ben pole=r phase=C watts=1",
  ])
    == [
      "3: house Ana needs phase C, but pole p has only AB",
      "5: pole q needs phase C, but pole p has only AB",
    ]
}

test "a three-phase house is refused at a pole that lacks a phase" {
  (phases, missing) = each(("AB", "C"), ("AC", "B"), ("BC", "A"), ("B", "A"))
  expect complaints([pole("p", "g", phases), "house Mill pole=p phase=ABC watts=0"])
    == ["4: house Mill needs phase {missing}, but pole p has only {phases}"]
}

// Describes a network in a way that doesn't depend on its order.
fn facts(built: Network) -> List<Text> {
  spans = List.filled_by(
    built.spans.size,
    at => "{built.span_name(at)} {Span { ..built.spans[at], upstream: none }}",
  )
  houses = built.houses.map(house => "{built.spans[house.span].pole} {House { ..house, span: 0 }}")
  (spans + houses).sorted()
}

test "a list in any order gives the network that it describes" (
  poles: List<Pole>,
  supply: Supply,
  seed: u64,
) {
  built = village(poles, supply)
  var lines = listed(built), rng = random.new(seed)
  rng.shuffle(edit lines)
  read_back = read_listing(lines.join("\n")).network
  expect read_back.generator == built.generator and facts(read_back) == facts(built)
}

table Place {
  g
  p
  q
  r
}

table Letters {
  a
  ab
  bc
  abc
}

test "tangled lines are refused, or else all kept" (
  poles: List<(Place, Place, Letters)>,
  houses: List<(Place, Phase)>,
) {
  var lines =
    poles.first_items(3).map(((name, from, phases)) => pole(name.name, from.name, phases.name))
  for at, (place, phase) in houses.first_items(3) {
    lines.push("house h{at} pole={place.name} phase={phase.name} watts=1")
  }

  built = read_listing(start + lines.join("\n")).network catch e {
    expect not e.mistakes.is_empty()
    return
  }

  expect built.spans.size + built.houses.size == lines.size
}
