// Turns the technician's whole list, whose lines may be in any order, into a network.
//
// It's checked in stages. Each reports all of its mistakes, and the next runs only if there were
// none, so that one slip doesn't bring a page of complaints.
import ./entries { HouseEntry, PoleEntry, read_entry }
import ./limits { Limits }
import ./network { Generator, House, Network, Phase, Span, Wire }

pub data Listing { network: Network, limits: Limits }

// `line` is none for a mistake in the file as a whole.
pub data Mistake { line: Int?, message: Text }
pub data Refused { mistakes: List<Mistake> }

data Numbered<T> { line: Int, entry: T }

type Draft {
  generator: Numbered<Generator>? = none,
  limits: Numbered<Limits>? = none,
  wires: Map<Text, Numbered<Wire>> = Map(),
  poles: Map<Text, Numbered<PoleEntry>> = Map(),
  houses: Map<Text, Numbered<HouseEntry>> = Map(),
}

fn refuse_if_any(mistakes: [Mistake]) {
  if not mistakes.is_empty() {
    fail Refused { mistakes: mistakes.sorted_by(mistake => mistake.line else 0) }
  }
}

// Returns what's wrong if the entry repeats an earlier one.
fn Draft.add(edit self, line: Int, take added: entries.Entry) -> Text? {
  match take added {
    :generator(entry) => {
      if @generator is some(first) { return "there's already a generator on line {first.line}" }
      @generator = Numbered { line, entry }
    }
    :limits(entry) => {
      if @limits is some(first) { return "the limits are already on line {first.line}" }
      @limits = Numbered { line, entry }
    }
    :wire(entry) => {
      if @wires.get(entry.name) is some(first) {
        return "wire {entry.name} is already on line {first.line}"
      }

      @wires[entry.name] = Numbered { line, entry }
    }
    :pole(entry) => {
      if @poles.get(entry.name) is some(first) {
        return "pole {entry.name} is already on line {first.line}"
      }

      @poles[entry.name] = Numbered { line, entry }
    }
    :house(entry) => {
      if @houses.get(entry.name) is some(first) {
        return "house {entry.name} is already on line {first.line}"
      }

      @houses[entry.name] = Numbered { line, entry }
    }
  }

  none
}

// Whatever an editor may show as a new line ends one. Otherwise a comment could hide the entry
// after it. Word processors write a vertical tab or U+2028 for a soft return.
const line_endings: List<Text> = ["\r\n", "\r", "\u{b}", "\u{c}", "\u{85}", "\u{2028}", "\u{2029}"]

fn with_plain_endings(text: Str) -> Text {
  var plain = Text(text)
  for ending in line_endings { plain = plain.replace(ending, "\n") }
  plain
}

fn read_draft(text: Str) -> Draft {
  var draft = Draft {}, mistakes = List<Mistake>()
  for index, words in with_plain_endings(text).lines() {
    line = index + 1
    entry = read_entry(words) catch e {
      mistakes.push(Mistake { line, message: e.message })
      continue
    }

    if entry is some(added) and draft.add(line, added) is some(message) {
      mistakes.push(Mistake { line, message })
    }
  }

  refuse_if_any(mistakes)
  draft
}

fn Draft.check_names(self, generator: Str) {
  var mistakes = List<Mistake>()
  for name, listed in @poles {
    Numbered { line, entry: pole } = listed
    if name == generator {
      mistakes.push(Mistake { line, message: "pole {name} has the generator's name" })
    }

    if pole.from != generator and not @poles.has(pole.from) {
      mistakes.push(Mistake { line, message: "no pole or generator is called {pole.from}" })
    }

    for wire in Set.of([pole.wire, pole.neutral]) {
      if not @wires.has(wire) {
        mistakes.push(Mistake { line, message: "no wire is called {wire}" })
      }
    }
  }

  for _, listed in @houses {
    Numbered { line, entry: house } = listed
    if house.pole == generator {
      mistakes.push(Mistake {
        line,
        message: "a house can't be on the generator itself: list its cable as a pole",
      })
    } else if not @poles.has(house.pole) {
      mistakes.push(Mistake { line, message: "no pole is called {house.pole}" })
    }
  }

  refuse_if_any(mistakes)
}

// Follows each branch to its end before the next, taking a fork's branches in the file's order.
fn Draft.poles_outward(self, generator: Str) -> List<Text> {
  var branches = Map<Text, List<Text>>()
  for name, pole in @poles { branches.get_or_insert(pole.entry.from, []).push(name) }

  var order = List<Text>(), waiting: List<Text> = [generator]
  while waiting.pop() is some(name) {
    if branches.get(name) is some(onward) { waiting.append(onward.reversed()) }
    if name != generator { order.push(name) }
  }

  reached = Set.of(order)
  refuse_if_any(
    @poles.values().filter(pole => not reached.has(pole.entry.name)).map(pole => Mistake {
      line: pole.line,
      message: "pole {pole.entry.name} never reaches the generator: following from= leads into a loop",
    })
  )
  order
}

fn Draft.span(self, pole: PoleEntry, upstream: Size?) -> Span {
  Span {
    pole: pole.name,
    upstream,
    metres: pole.metres,
    wire: @wires[pole.wire].entry,
    neutral: @wires[pole.neutral].entry,
    phases: pole.phases,
    fuse: pole.fuse,
  }
}

fn Draft.lacks(self, pole: Str, phase: Phase) -> Text {
  letters = @poles[pole].entry.phases.map(each => each.letter).join("")
  "needs phase {phase.letter}, but pole {pole} has only {letters}"
}

// Whatever is beyond a refused span is skipped, as the whole file will be refused.
fn Draft.connect(self, generator: Generator) -> Network {
  var built = Network.new(generator), span_to = Map<Text, Size>(), mistakes = List<Mistake>()
  for name in @poles_outward(generator.name) {
    Numbered { line, entry: pole } = @poles[name]
    upstream = span_to.get(pole.from)
    if upstream is none and pole.from != generator.name { continue }
    built.add_span(@span(pole, upstream)) catch e {
      mistakes.push(Mistake { line, message: "pole {name} {@lacks(pole.from, e.phase)}" })
      continue
    }

    span_to[name] = built.spans.size - 1
  }

  for name, listed in @houses {
    Numbered { line, entry: house } = listed
    span = span_to.get(house.pole) else continue
    built.add_house(House { name, span, phase: house.phase, watts: house.watts }) catch e {
      mistakes.push(Mistake { line, message: "house {name} {@lacks(house.pole, e.phase)}" })
    }
  }

  refuse_if_any(mistakes)
  built
}

pub fn read_listing(text: Str) -> Listing {
  draft = read_draft(text)
  generator = draft.generator?.entry
    else fail Refused { mistakes: [Mistake { line: none, message: "the list has no generator" }] }
  draft.check_names(generator.name)
  Listing { network: draft.connect(generator), limits: draft.limits?.entry else Limits {} }
}
