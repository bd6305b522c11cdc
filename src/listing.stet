// Turns the technician's whole list, whose lines may be in any order, into a network.
//
// It's checked in stages. Each reports all of its mistakes, and the next runs only if there were
// none, so that one slip doesn't bring a page of complaints.
part proofs/listing

import ./entries { Entry, HouseEntry, PoleEntry, read_entry }
import ./limits { Limits }
import ./network { Generator, House, Network, Phase, Span, Wire }

pub data Listing { network: Network, limits: Limits }

// `line` is none for a mistake in the file as a whole.
pub data Mistake { line: Int?, message: Text }
pub data Refused { mistakes: List<Mistake> }

// What one line of the list turned out to be.
type Reading = blank | entry(Entry) | unreadable(Text)

data Numbered<T> { line: Int, entry: T }

type Draft {
  generator: Numbered<Generator>? = none,
  limits: Numbered<Limits>? = none,
  wires: Map<Text, Numbered<Wire>> = Map(),
  poles: Map<Text, Numbered<PoleEntry>> = Map(),
  houses: Map<Text, Numbered<HouseEntry>> = Map(),
}
  claim every name, wire in @wires { wire.entry.name == name }
  claim every name, pole in @poles { pole.entry.name == name }
  claim every name, house in @houses { house.entry.name == name }

fn refuse_if_any(mistakes: [Mistake]) {
  if not mistakes.is_empty() {
    fail Refused { mistakes: mistakes.sorted_by(mistake => mistake.line else 0) }
  }
}

// Returns what's wrong if the entry repeats an earlier one.
fn Draft.add(edit self, line: Int, take added: Entry) -> Text? {
  claim every entry: Entry {
    @has(entry) == ((old self).has(entry) or (result is none and entry == old added))
  }

  claim @poles.size == old @poles.size + Int(result is none and old added is :pole(_))
  claim @houses.size == old @houses.size + Int(result is none and old added is :house(_))

  match take added {
    :generator(entry) => {
      if @generator is some(first) { return "there's already a generator on line {first.line}" }
      @generator = Numbered { line, entry }
    }
    :limits(entry) => {
      if @limits is some(first) { return "the limits are already on line {first.line}" }
      @limits = Numbered { line, entry }
    }
    :wire(entry) => {
      if @wires.get(entry.name) is some(first) {
        return "wire {entry.name} is already on line {first.line}"
      }

      @wires[entry.name] = Numbered { line, entry }
    }
    :pole(entry) => {
      if @poles.get(entry.name) is some(first) {
        return "pole {entry.name} is already on line {first.line}"
      }

      @poles[entry.name] = Numbered { line, entry }
    }
    :house(entry) => {
      if @houses.get(entry.name) is some(first) {
        return "house {entry.name} is already on line {first.line}"
      }

      @houses[entry.name] = Numbered { line, entry }
    }
  }

  none
}

// Whatever an editor may show as a new line ends one. Otherwise a comment could hide the entry
// after it. Word processors write a vertical tab or U+2028 for a soft return.
const line_endings: List<Text> = ["\r\n", "\r", "\u{b}", "\u{c}", "\u{85}", "\u{2028}", "\u{2029}"]

fn with_plain_endings(text: Str) -> Text {
  var plain = Text(text)
  for ending in line_endings {
    if plain.contains(ending) { plain = plain.replace(ending, "\n") }
  }

  plain
}

fn read_line(line: Str) -> Reading {
  claim (result is :unreadable(_)) == (read_entry(line) fails _)
  claim if result is :blank { read_entry(line) is none }
  claim if result is :entry(entry) { read_entry(line) == entry }

  entry = read_entry(line) catch e { return :unreadable(e.message) }
  if entry is some(found) { :entry(found) } else { :blank }
}

fn read_lines(text: Str) -> List<Reading> {
  spec plain = with_plain_endings(text)
  claim result.size == plain.lines().size
  claim every at in 0..result.size { result[at] == read_line(plain.lines()[at]) }

  with_plain_endings(text).lines().map(line => read_line(line))
}

fn read_draft(take lines: List<Reading>) -> Draft {
  claim if succeeds { result.is_made_of(old lines) }

  var draft = Draft {}, mistakes = List<Mistake>()
  for index, reading in take lines {
    invariant if mistakes.is_empty() { draft.is_made_of((old lines)[..index]) }

    line = index + 1
    match take reading {
      :blank => {}
      :entry(entry) => if draft.add(line, entry) is some(message) {
        mistakes.push(Mistake { line, message })
      }
      :unreadable(message) => mistakes.push(Mistake { line, message })
    }
  }

  refuse_if_any(mistakes)
  draft
}

fn Draft.check_names(self, generator: Str) {
  claim if succeeds { @knows_every_name(generator) }

  var mistakes = List<Mistake>()
  for name, listed in @poles {
    invariant if mistakes.is_empty() and @poles.has(generator) { _rest.has(generator) }

    Numbered { line, entry: pole } = listed
    if name == generator {
      mistakes.push(Mistake { line, message: "pole {name} has the generator's name" })
    }

    if pole.from != generator and not @poles.has(pole.from) {
      mistakes.push(Mistake { line, message: "no pole or generator is called {pole.from}" })
    }

    for wire in Set.of([pole.wire, pole.neutral]) {
      if not @wires.has(wire) {
        mistakes.push(Mistake { line, message: "no wire is called {wire}" })
      }
    }
  }

  for _, listed in @houses {
    invariant if mistakes.is_empty() {
      not @poles.has(generator)
        and every name, house in @houses { _rest.has(name) or @poles.has(house.entry.pole) }
    }

    Numbered { line, entry: house } = listed
    if house.pole == generator {
      mistakes.push(Mistake {
        line,
        message: "a house can't be on the generator itself: list its cable as a pole",
      })
    } else if not @poles.has(house.pole) {
      mistakes.push(Mistake { line, message: "no pole is called {house.pole}" })
    }
  }

  refuse_if_any(mistakes)
}

// The poles that each pole or generator feeds, in the file's order.
fn Draft.branches(self) -> Map<Text, List<Text>> {
  claim every from, names in result {
    names.all_distinct(name => name) and every name in names { @hangs_from(name, from) }
  }

  var branches = Map<Text, List<Text>>()
  for name, pole in @poles {
    invariant every from, names in branches {
      names.all_distinct(each => each)
        and every each in names { @hangs_from(each, from) and not _rest.has(each) }
    }

    branches.get_or_insert(pole.entry.from, []).push(name)
  }

  branches
}

// Follows each branch to its end before the next, taking a fork's branches in the file's order.
fn Draft.poles_outward(self, generator: Str) -> List<Text> {
  proved require not @poles.has(generator)
  claim if succeeds { @is_outward(generator, result) }
  claim if succeeds {
    every name, _ in @poles { result.has(name) }
  }

  branches = @branches()
  var order = List<Text>(), waiting = List<Text>()
  if branches.get(generator) is some(first) { waiting = first.reversed() }
  while waiting.pop() is some(name) {
    invariant @is_outward(generator, order)
    invariant waiting.all_distinct(each => each)
    invariant every each in waiting { @can_follow(generator, order, each) and not order.has(each) }

    if branches.get(name) is some(onward) { waiting.append(onward.reversed()) }
    order.push(name)
  }

  reached = Set.of(order)
  refuse_if_any(
    @poles.values().filter(pole => not reached.has(pole.entry.name)).map(pole => Mistake {
      line: pole.line,
      message: "pole {pole.entry.name} never reaches the generator: following from= leads into a loop",
    })
  )
  order
}

fn Draft.span(self, pole: PoleEntry, upstream: Size?) -> Span {
  Span {
    pole: pole.name,
    upstream,
    metres: pole.metres,
    wire: @wires[pole.wire].entry,
    neutral: @wires[pole.neutral].entry,
    phases: pole.phases,
    fuse: pole.fuse,
  }
}

fn Draft.lacks(self, pole: Str, phase: Phase) -> Text {
  letters = @poles[pole].entry.phases.map(each => each.letter).join("")
  "needs phase {phase.letter}, but pole {pole} has only {letters}"
}

// Whatever is beyond a refused span is skipped, as the whole file will be refused.
fn Draft.connect(self, generator: Generator) -> Network {
  proved require @knows_every_name(generator.name)
  claim if succeeds { result.generator == generator and @became(result) }

  order = @poles_outward(generator.name)
  var built = Network.new(generator), span_to = Map<Text, Size>(), mistakes = List<Mistake>()
  for at, name in order {
    invariant every pole, span in span_to {
      span < built.spans.size and built.spans[span].pole == pole
    }

    invariant if mistakes.is_empty() {
      built.spans.size == at and every done in 0..at { span_to.get(order[done]) == done }
    }

    invariant every span in 0..built.spans.size { @made_span(built, span) }

    Numbered { line, entry: pole } = @poles[name]
    upstream = span_to.get(pole.from)
    if upstream is none and pole.from != generator.name { continue }
    built.add_span(@span(pole, upstream)) catch e {
      mistakes.push(Mistake { line, message: "pole {name} {@lacks(pole.from, e.phase)}" })
      continue
    }

    span_to[name] = built.spans.size - 1
  }

  spec were_spans_sound = mistakes.is_empty()
  prove if were_spans_sound {
    every name, _ in @poles { span_to.has(name) }
  }

  houses = @houses.values()
  for at, listed in houses {
    invariant if mistakes.is_empty() {
      were_spans_sound
        and built.houses.size == at
        and every done in 0..at { is_house_for(built, built.houses[done], houses[done].entry) }
    }

    Numbered { line, entry: house } = listed
    span = span_to.get(house.pole) else continue
    built.add_house(House {
      name: house.name,
      span,
      hookup: house.hookup,
      watts: house.watts,
      is_fixed: house.is_fixed,
    }) catch e {
      mistakes.push(Mistake { line, message: "house {house.name} {@lacks(house.pole, e.phase)}" })
    }
  }

  refuse_if_any(mistakes)

  // The order has each pole once, so there are as many spans as poles.
  proof pigeonhole(order, name => name, @poles.keys())
  proof pigeonhole(@poles.keys(), name => name, order)
  built
}

// Whether span `at` is this pole's, and starts where its line says.
spec fn is_span_for(network: Network, at: Int, pole: PoleEntry) -> Bool {
  if not 0 <= at < network.spans.size { return false }
  span = network.spans[at]
  start = if span.upstream is some(upstream) {
    network.spans[upstream].pole
  } else {
    network.generator.name
  }

  span.pole == pole.name
    and start == pole.from
    and span.metres == pole.metres
    and span.wire.name == pole.wire
    and span.neutral.name == pole.neutral
    and span.phases == pole.phases
    and span.fuse == pole.fuse
}

spec fn is_house_for(network: Network, house: House, listed: HouseEntry) -> Bool {
  house.name == listed.name
    and house.span < network.spans.size
    and network.spans[house.span].pole == listed.pole
    and house.hookup == listed.hookup
    and house.watts == listed.watts
    and house.is_fixed == listed.is_fixed
}

// Whether what's checked has this entry, just as it was listed.
spec fn keeps(listing: Listing, entry: Entry) -> Bool {
  network = listing.network
  match entry {
    :generator(generator) => network.generator == generator
    :limits(limits) => listing.limits == limits
    :wire(wire) => every span in network.spans {
      (span.wire.name != wire.name or span.wire == wire)
        and (span.neutral.name != wire.name or span.neutral == wire)
    }
    :pole(pole) => any at in 0..network.spans.size { is_span_for(network, at, pole) }
    :house(listed) => network.houses.any(house => is_house_for(network, house, listed))
  }
}

spec fn leaves_nothing_out(listing: Listing, lines: [Reading]) -> Bool {
  every line in lines {
    match line {
      :blank => true
      :entry(entry) => keeps(listing, entry)
      :unreadable(_) => false
    }
  }
}

spec fn lists(lines: [Reading], entry: Entry) -> Bool {
  lines.any(line => line is :entry(listed) and listed == entry)
}

spec fn pole_count(lines: [Reading]) -> Int { lines.count(line => line is :entry(:pole(_))) }
spec fn house_count(lines: [Reading]) -> Int { lines.count(line => line is :entry(:house(_))) }

spec fn makes_nothing_up(listing: Listing, lines: [Reading]) -> Bool {
  network = listing.network
  lists(lines, :generator(network.generator))
    and (lists(lines, :limits(listing.limits)) or listing.limits == Limits {})
    and network.spans.size == pole_count(lines)
    and network.houses.size == house_count(lines)
    and network.spans.all_distinct(span => span.pole)
    and network.houses.all_distinct(house => house.name)
    and (every span in network.spans {
      lists(lines, :wire(span.wire)) and lists(lines, :wire(span.neutral))
    })
    and (every at in 0..network.spans.size {
      lines.any(line => line is :entry(:pole(pole)) and is_span_for(network, at, pole))
    })
    and every house in network.houses {
      lines.any(line => line is :entry(:house(listed)) and is_house_for(network, house, listed))
    }
}

pub fn read_listing(text: Str) -> Listing {
  claim if succeeds { leaves_nothing_out(result, read_lines(text)) }
  claim if succeeds { makes_nothing_up(result, read_lines(text)) }

  lines = read_lines(text)
  spec as_read = lines
  draft = read_draft(lines)
  generator = draft.generator?.entry
    else fail Refused { mistakes: [Mistake { line: none, message: "the list has no generator" }] }
  draft.check_names(generator.name)
  listing = Listing {
    network: draft.connect(generator),
    limits: draft.limits?.entry else Limits {},
  }

  proof draft_passes_everything_on(as_read, draft, listing)
  listing
}
