// Checks each figure, name and phase in the report against the model, in the order printed.
import random
import ./balance
import ./dim
import ./electrical_model {
  exceeds, first_largest, model_amps, model_drop, model_fault_amps, model_generator_amps,
  model_generator_watts, model_heaviest_phase, model_loop_ohms, model_lowest_phase,
  model_neutral_size, model_overloaded_phases, model_rating, model_short_amps, model_span_drop,
  model_span_ohms, model_watts, route,
}
import ./findings { all_findings }
import ./fuses
import ./overloads
import ./problems { Problem, all_problems }
import ./villages {
  Demand, Gauge, Hamlet, Length, Motor, Pole, Resident, Supply, pick, plain_pole, village,
}

// What a figure, a name or a phase's letter should be.
type Word = name(Text) | exactly(F64) | up(F64, step: F64) | down(F64, step: F64)

fn Word.fits(self, printed: Str) -> Bool {
  if self is :name(name) { return printed == name }
  figure = printed.replace(",", "").to_float() else return false
  match self {
    :name(_) => false
    :exactly(real) => not exceeds(figure, real) and not exceeds(real, figure)
    :up(real, step) => not exceeds(real, figure) and not exceeds(figure, real + step)
    :down(real, step) => not exceeds(figure, real) and not exceeds(real, figure + step)
  }
}

// The word before tells phase A from amps.
fn is_checked(before: Str, word: Str) -> Bool {
  word.bytes.any(byte => byte.is_digit())
    or word == "ABC"
    or Gauge.from_name(word) is not none
    or (before is "phase" | "Phase" | "on" and word is "A" | "B" | "C")
}

fn says(text: Str, expected: [Word]) -> Bool {
  words = text.words().map(word => word.trim_chars(ascii_set("(),.:%")))
  var printed = List<Str>(), before: Str = ""
  for word in words {
    if is_checked(before, word) { printed.push(word) }
    before = word
  }

  printed.size == expected.size and every at, word in expected { word.fits(printed[at]) }
}

fn pole(span: Size) -> Word { :name("p{span}") }

fn letter(phase: Phase) -> Word { :name(phase.name.upper_ascii()) }

fn ends(built: Network, span: Size) -> List<Word> {
  if built.spans[span].upstream is some(start) { [pole(start), pole(span)] } else { [pole(span)] }
}

fn span_words(built: Network, span: Size) -> List<Word> { stretch_words(built, [span]) }

// Spans that follow one another, and have the same wires.
fn stretch_words(built: Network, spans: [Size]) -> List<Word> {
  line = built.spans[spans[0]]
  wires: List<network.Wire> = if line.neutral == line.wire {
    [line.wire]
  } else {
    [line.wire, line.neutral]
  }

  start: List<Word> = if line.upstream is some(upstream) { [pole(upstream)] } else { [] }
  start
    + [pole(spans[spans.size - 1]), :exactly(spans.sum(span => F64(built.spans[span].metres)))]
    + wires.map(wire => Word.name(wire.name))
}

fn watts(built: Network, span: Size, phase: Phase) -> Word {
  :exactly(F64(model_watts(built, span, phase)))
}

fn current(built: Network, span: Size, phase: Phase) -> List<Word> {
  [letter(phase), :up(model_amps(built, span, phase), 0.1), watts(built, span, phase)]
}

// An estimate below zero is "no voltage".
fn volts_left(built: Network, end: Size, phase: Phase) -> List<Word> {
  left = F64(built.generator.volts) - model_drop(built, end, phase)
  if exceeds(0, left) { [] } else { [:down(left, 0.1)] }
}

fn blind_words(built: Network, limits: Limits, blind: fuses.BlindFuse) -> List<Word> {
  amps = F64(blind.fuse.amps)
  fault = model_fault_amps(built, blind.farthest)
  most = model_span_ohms(built.spans[blind.route.largest])
  in_generator = F64(built.generator.ohms)
  var words: List<Word> = [:exactly(amps)]
  words += ends(built, blind.fuse.span)
  words += [pole(blind.farthest), :down(fault, 0.1), :exactly(amps * F64(limits.fault))]
  words.push(:exactly(F64(blind.spans)))
  words += span_words(built, blind.route.largest)
  words += [:up(most, 0.001), :up(model_loop_ohms(built, blind.farthest), 0.001)]
  if exceeds(in_generator, most) { words.push(:up(in_generator, 0.001)) }
  words + smaller_fuse_words(built, blind.first, fault / F64(limits.fault))
}

fn smaller_fuse_words(built: Network, place: Size, most_amps: F64) -> List<Word> {
  var tenths = (most_amps * 10).round()
  if exceeds(tenths / 10, most_amps) { tenths -= 1 }
  if tenths == 0 { return [:exactly(0.1)] }
  phase = model_heaviest_phase(built, place)
  blows = exceeds(model_amps(built, place, phase), tenths / 10)
  [Word.exactly(tenths / 10)]
    + ends(built, place)
    + if blows { current(built, place, phase) } else { [] }
}

fn overloaded_span_words(built: Network, at: Size, overload: overloads.Overload) -> List<Word> {
  span = built.spans[at]
  var words = span_words(built, at)
  for phase in overload.phases {
    words += current(built, at, phase) + [:exactly(F64(span.wire.amps))]
  }

  if overload.neutral {
    words += [:up(model_neutral_size(built, at), 0.1), :exactly(F64(span.neutral.amps))]
  }

  // Every phase that's above the rating is followed onward. For a neutral alone, the heaviest is.
  over = model_overloaded_phases(built, at)
  for phase in over { words += onward_words(built, at, phase) }
  if over.is_empty() {
    words += onward_words(built, at, model_heaviest_phase(built, at))
  }

  words
}

fn onward_words(built: Network, at: Size, phase: Phase) -> List<Word> {
  onward = List
    .filled_by(built.spans.size, each => Size(each))
    .filter(each => built.spans[each].upstream == at and model_watts(built, each, phase) > 0)
  busiest = first_largest(onward, each => model_amps(built, each, phase)) else return []
  ends(built, busiest) + [watts(built, busiest, phase), letter(phase)]
}

// Cuts the house's whole way wherever a wire changes, and adds up each piece.
fn worst_stretch_words(built: Network, house: network.House, weak: Size) -> List<Word> {
  phase = model_lowest_phase(built, house)
  way = route(built, house.span)
  stretches = way
    .chunks_by(span => (built.spans[span].wire.name, built.spans[span].neutral.name))
    .map(stretch => (copy stretch, stretch.sum(span => model_span_drop(built, span, phase))))
  (worst, loss) = first_largest(stretches, stretch => stretch.1) else panic("a route has a span")
  if worst.has(weak) { return [] }
  [Word.name(house.name)] + stretch_words(built, worst) + [:up(loss, 0.1)]
}

fn dim_words(built: Network, group: [dim.DimHouse]) -> List<Word> {
  weak = group[0].route.largest
  var words: List<Word> = [:exactly(F64(group.size))]
  words += span_words(built, weak)
  for each in group {
    house = built.houses[each.house]
    phase = model_lowest_phase(built, house)
    words += [:name(house.name), pole(house.span), letter(phase)]
    if house.hookup is :all_three { words.push(:name("ABC")) }
    words += volts_left(built, house.span, phase)
    words.push(:up(model_span_drop(built, weak, phase), 0.1))
    words.push(:up(model_drop(built, house.span, phase), 0.1))
    words += worst_stretch_words(built, house, weak)
  }

  words
}

fn uneven_phases_words(built: Network, line: balance.UnevenLine) -> List<Word> {
  balance.Gap { end, high, low, route } = line.widest
  cause = route.largest
  var words: List<Word> = [:exactly(F64(line.poles))]
  words += span_words(built, cause)
  words += [pole(end), letter(low)]
  words += [:up(model_drop(built, end, low) - model_drop(built, end, high), 0.1), letter(high)]
  words.push(:up(model_span_drop(built, cause, low) - model_span_drop(built, cause, high), 0.1))
  words + [watts(built, cause, low), letter(low), watts(built, cause, high), letter(high)]
}

fn overloaded_generator_words(built: Network) -> List<Word> {
  short = model_short_amps(built)
  Phase.all.flat_map(phase => {
    amps = model_generator_amps(built, phase)
    drawn = Word.exactly(model_generator_watts(built, phase))
    if exceeds(amps, short) {
      [letter(phase), :up(amps, 0.1), drawn, :down(short, 0.1)]
    } else {
      []
    }
  })
}

fn uneven_load_words(built: Network) -> List<Word> {
  loads = PerPhase(phase => model_generator_watts(built, phase))
  most = first_largest(Phase.all, phase => loads.on(phase)) else panic("no phase")
  least = first_largest(Phase.all, phase => -loads.on(phase)) else panic("no phase")
  average = (loads.a + loads.b + loads.c) / 3
  furthest = max(loads.on(most) - average, average - loads.on(least))
  [Word.up(furthest / average * 100, 0.1)]
    + [most, least].flat_map(phase => [letter(phase), :exactly(loads.on(phase))])
}

fn expected_words(built: Network, limits: Limits, problem: Problem) -> List<Word> {
  match problem {
    :overloaded_generator(_, _) => overloaded_generator_words(built)
    :unfused(span) => span_words(built, span)
    :blind(blind) => blind_words(built, limits, blind)
    :oversized(found) => [Word.exactly(F64(found.fuse.amps))]
      + ends(built, found.fuse.span)
      + span_words(built, found.thinnest)
      + [:exactly(model_rating(built, found.thinnest))]
    :undersized(found) => [Word.exactly(F64(found.fuse.amps))]
      + ends(built, found.fuse.span)
      + current(built, found.fuse.span, found.phase)
    :overloaded(span, overload) => overloaded_span_words(built, span, overload)
    :dim(group) => dim_words(built, group)
    :uneven_load(_) => uneven_load_words(built)
    :uneven_line(line) => uneven_phases_words(built, line)
  }
}

fn expect_findings_match_model(built: Network, limits: Limits) {
  problems = all_problems(built, limits)
  for at, finding in all_findings(built, limits) {
    text = "{finding.heading} {finding.details.join(" ")}"
    expect says(text, expected_words(built, limits, problems[at]))
  }
}

test "each finding's figures and names match the model" (
  poles: Hamlet,
  supply: Supply,
  limits: Limits,
) {
  expect_findings_match_model(village(poles, supply), limits)
}

// Generated poles seldom have the same wires as the one before, or form a long line.
test "findings match the model on lines with many poles" (seed: u64, supply: Supply) {
  var rng = random.new(seed), poles = List<Pole>(), next = plain_pole(0, [])
  for _ in 0..12 {
    if rng.below(4) == 0 { next.wire = pick(edit rng, Gauge.all) }
    if rng.below(4) == 0 { next.neutral = pick(edit rng, Gauge.all) }
    next.back = pick(edit rng, [u8(0), 0, 0, 1, 2])
    next.length = pick(edit rng, Length.all)
    demand = pick(edit rng, Demand.all)
    next.residents = [Resident { phase: pick(edit rng, Phase.all), demand }]
    next.motor = if rng.below(4) == 0 { Motor { demand } } else { none }
    poles.push(next)
  }

  expect_findings_match_model(village(poles, supply), Limits {})
}

test "the summary gives the limits that were used" (poles: Hamlet, supply: Supply, limits: Limits) {
  built = village(poles, supply)
  volts = F64(supply.volts)
  sizes = [volts, F64(built.spans.size), F64(built.houses.size)].map(figure => Word.exactly(figure))
  loads =
    Phase.all.flat_map(phase => [Word.exactly(model_generator_watts(built, phase)), letter(phase)])
  used = [
    volts * (1 - F64(limits.drop) / 100),
    F64(limits.fault),
    F64(limits.imbalance),
    volts * F64(limits.gap) / 100,
  ]
  expect says(summary(built, limits), sizes + loads + used.map(figure => Word.exactly(figure)))
}

test "each row of the table matches the model" (poles: Hamlet, supply: Supply) {
  built = village(poles, supply)
  table = span_table(built)
  rows = table.lines()[1..]
  expect rows.size == built.spans.size
  for at, span in built.spans {
    expected = ends(built, at)
      + span.phases.map(phase => watts(built, at, phase))
      + span.phases.flat_map(phase => volts_left(built, at, phase))
      + [:down(model_fault_amps(built, at), 0.1)]
    expect says(rows[at], expected)
  }
}

test "details line up under a heading with a longer number" {
  findings = List.filled(10, Finding { heading: "Heading", details: ["Detail."] })
  expect verdict(findings)
    .ends_with("9. Heading\n   Detail.\n\n10. Heading\n    Detail.\n\n10 findings.\n")
}
