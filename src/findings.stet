// Puts each problem into words.
import ./balance { Gap, UnevenLine, triple_deviation }
import ./dim { DimHouse }
import ./estimates { fault_loop, own_nano_ohms }
import ./figures { plain }
import ./fuses { BlindFuse, OversizedFuse, UndersizedFuse }
import ./limits { Limits }
import ./loads { Load, span_loads, total_watts }
import ./network { Amps, Hundredths, Network, Phase }
import ./overloads { Overload, busiest_onward_spans, draws_more_than, neutral_watts_squared }
import ./phases { PerPhase }
import ./problems { Problem, all_problems, is_sound }
import ./protection { Fuse, largest_fuse, wire_rating }
import ./stretches { Stretch, worst_stretches }

pub data Finding { heading: Text, details: List<Text> }

// What the findings look up about each span. It's worked out once, for all of them.
data SpanFacts {
  loads: List<Load>,
  busiest_onward: PerPhase<List<Size?>>,
  worst_stretches: PerPhase<List<Stretch>>,  // On the way to the span's end.
}

fn SpanFacts.new(network: Network) -> SpanFacts {
  SpanFacts {
    loads: span_loads(network),
    busiest_onward: PerPhase(phase => busiest_onward_spans(network, phase)),
    worst_stretches: PerPhase(phase => worst_stretches(network, phase)),
  }
}

pub fn all_findings(network: Network, limits: Limits) -> List<Finding> {
  claim result.is_empty() == is_sound(network, limits)

  // Each problem gets its own finding.
  spec problems = all_problems(network, limits)
  claim result.size == problems.size
  claim every at in 0..result.size {
    result[at] == finding_for(network, limits, SpanFacts(network), problems[at])
  }

  facts = SpanFacts(network)
  all_problems(network, limits).map(problem => finding_for(network, limits, facts, problem))
}

fn finding_for(network: Network, limits: Limits, facts: SpanFacts, problem: Problem) -> Finding {
  match problem {
    :overloaded_generator(phases, load) => overloaded_generator_finding(network, phases, load)
    :unfused(span) => unfused_finding(network, span)
    :blind(blind) => blind_finding(network, limits, facts, blind)
    :oversized(oversized) => oversized_finding(network, oversized)
    :undersized(undersized) => undersized_finding(network, undersized)
    :overloaded(span, overload) => overloaded_span_finding(network, facts, span, overload)
    :dim(group) => dim_finding(network, facts, group)
    :uneven_load(load) => uneven_load_finding(load)
    :uneven_line(line) => uneven_phases_finding(network, facts, line)
  }
}

fn span_text(network: Network, at: Size) -> Text {
  stretch_text(network, at, at, network.spans[at].metres)
}

fn stretch_text(network: Network, first: Size, last: Size, metres: Hundredths) -> Text {
  span = network.spans[first]
  neutral = if span.neutral == span.wire { "" } else { ", neutral {span.neutral.name}" }
  "{network.stretch_name(first, last)} ({plain(metres)} m of {span.wire.name}{neutral})"
}

fn fuse_name(network: Network, fuse: Fuse) -> Text {
  "{plain(fuse.amps)} A on {network.span_name(fuse.span)}"
}

fn overloaded_generator_finding(network: Network, phases: [Phase], load: Load) -> Finding {
  generator = network.generator
  short = figures.fault_amps(generator, own_nano_ohms(generator))
  details = phases.map(phase => {
    drawn = current(network, load.on(phase))
    "Phase {phase.letter} draws {drawn}, and a dead short draws only {short}."
  })

  Finding { heading: "Overloaded generator: {generator.name}", details }
}

fn unfused_finding(network: Network, span: Size) -> Finding {
  Finding {
    heading: "No fuse: {span_text(network, span)}",
    details: ["This line leaves the generator with nothing to cut off a fault."],
  }
}

fn oversized_finding(network: Network, problem: OversizedFuse) -> Finding {
  thinnest = span_text(network, problem.thinnest)
  rating = plain(wire_rating(network.spans[problem.thinnest]))
  Finding {
    heading: "Fuse too large for its wire: {fuse_name(network, problem.fuse)}",
    details: ["The weakest wire that it guards is {thinnest}, rated {rating} A."],
  }
}

fn undersized_finding(network: Network, problem: UndersizedFuse) -> Finding {
  Finding {
    heading: "Fuse too small for the evening load: {fuse_name(network, problem.fuse)}",
    details: ["Phase {problem.phase.letter} draws {current(network, problem.watts)} through it."],
  }
}

fn current(network: Network, watts: Size) -> Text {
  "{figures.load_amps(network.generator, watts)} ({figures.watts(watts)})"
}

fn blind_finding(network: Network, limits: Limits, facts: SpanFacts, blind: BlindFuse) -> Finding {
  generator = network.generator
  whole = fault_loop(generator, blind.route)
  fault =
    "A fault at {network.spans[blind.farthest].pole} draws {figures.fault_amps(generator, whole)}"
  needed = plain(Hundredths.units(blind.fuse.amps.units * limits.fault.units))
  missed = blind.spans.with_noun("pole", "poles")
  share = "{figures.ohms(blind.route.largest_part)} of {figures.ohms(whole)}"
  var details: List<Text> = [
    "{fault}, and this fuse needs {needed} A. It would miss a fault at {missed}.",
    "Most resistance: {span_text(network, blind.route.largest)}, with {share}.",
  ]

  in_generator = whole - blind.route.total
  if in_generator > blind.route.largest_part {
    details.push("The generator itself has more than any span, with {figures.ohms(in_generator)}.")
  }

  details += smaller_fuse_details(network, limits, facts.loads[blind.first], blind)
  Finding {
    heading: "Fuse too large to notice a far fault: {fuse_name(network, blind.fuse)}",
    details,
  }
}

// Says which fuse would notice the farthest fault, and whether it could carry `load`. If that fuse
// is too large for the wire, so is the one that's there, which then has a finding of its own.
fn smaller_fuse_details(
  network: Network,
  limits: Limits,
  load: Load,
  blind: BlindFuse,
) -> List<Text> {
  amps = Amps.of(largest_fuse(network.generator, blind.route, limits))
    else return ["No fuse of 0.1 A or more would notice that fault."]
  place = network.span_name(blind.first)
  var details: List<Text> = ["A fuse of at most {amps} A on {place} would notice that fault."]

  phase = load.largest_phase()
  if draws_more_than(load.on(phase), network.generator.volts, amps) {
    drawn = current(network, load.on(phase))
    details.push("But the evening load would blow it: phase {phase.letter} draws {drawn} there.")
  }

  details
}

fn overloaded_span_finding(
  network: Network,
  facts: SpanFacts,
  at: Size,
  overload: Overload,
) -> Finding {
  span = network.spans[at]
  load = facts.loads[at]
  var details = overload.phases.map(phase => {
    carried = current(network, load.on(phase))
    "Phase {phase.letter} carries {carried} on wire rated {plain(span.wire.amps)} A."
  })

  if overload.neutral {
    amps = figures.root_load_amps(network.generator, neutral_watts_squared(load))
    details.push("The neutral carries {amps} on wire rated {plain(span.neutral.amps)} A.")
  }

  // A neutral that's overloaded alone is put down to the heaviest phase.
  blamed: List<Phase> = if overload.phases.is_empty() {
    [load.largest_phase()]
  } else {
    overload.phases
  }

  for phase in blamed {
    onward = facts.busiest_onward.on(phase)[at] else continue
    share = "{figures.watts(facts.loads[onward].on(phase))} on phase {phase.letter}"
    details.push("Busiest onward span: {network.span_name(onward)}, with {share}.")
  }

  Finding { heading: "Overloaded span: {span_text(network, at)}", details }
}

fn dim_finding(network: Network, facts: SpanFacts, group: [DimHouse]) -> Finding {
  houses = group.size.with_noun("dim house", "dim houses")
  Finding {
    heading: "{houses}, losing most in {span_text(network, group[0].route.largest)}",
    details: group.flat_map(
      dim => [dim_detail(network, dim)] + worst_stretch_details(network, facts, dim)
    ),
  }
}

fn dim_detail(network: Network, dim: DimHouse) -> Text {
  house = network.houses[dim.house]
  among = if house.hookup is :all_three { " of ABC" } else { "" }
  place = "pole {network.spans[house.span].pole}, phase {dim.phase.letter}{among}"
  left = figures.volts_left(network.generator, dim.route.total)
  part = figures.volts_lost(network.generator, dim.route.largest_part)
  whole = figures.volts_lost(network.generator, dim.route.total)
  "{house.name} ({place}) gets {left}, losing {part} of {whole} in that span."
}

// Names the house's worst stretch, unless that includes the span in the finding's heading.
fn worst_stretch_details(network: Network, facts: SpanFacts, dim: DimHouse) -> List<Text> {
  house = network.houses[dim.house]
  Stretch { first, last, metres, loss } = facts.worst_stretches.on(dim.phase)[house.span]

  // Both are on the house's way, where each span comes after the one that feeds it.
  if first <= dim.route.largest <= last { return [] }
  place = stretch_text(network, first, last, metres)
  ["Worst stretch for {house.name}: {place}, losing {figures.volts_lost(network.generator, loss)}."]
}

fn uneven_load_finding(load: Load) -> Finding {
  heaviest = load.largest_phase()
  lightest = load.smallest_phase()
  most = "{heaviest.letter} carries {figures.watts(load.on(heaviest))}"
  least = "{lightest.letter} carries {figures.watts(load.on(lightest))}"
  details: List<Text> = [
    "One phase is {figures.percent(triple_deviation(load), total_watts(load))} from the average.",
    "Phase {most}, and phase {least}.",
  ]

  Finding { heading: "Uneven load at the generator", details }
}

fn uneven_phases_finding(network: Network, facts: SpanFacts, line: UnevenLine) -> Finding {
  Gap { end, high, low, route } = line.widest
  poles = line.poles.with_noun("pole", "poles")
  whole = figures.volts_lost(network.generator, route.total)
  part = figures.volts_lost(network.generator, route.largest_part)
  load = facts.loads[route.largest]
  on_low = "{figures.watts(load.on(low))} on {low.letter}"
  on_high = "{figures.watts(load.on(high))} on {high.letter}"
  Finding {
    heading: "Uneven phases at {poles}, parting most in {span_text(network, route.largest)}",
    details: [
      "At {network.spans[end].pole}, phase {low.letter} is {whole} below phase {high.letter}.",
      "That span opens {part} of the gap, carrying {on_low} and {on_high}.",
    ],
  }
}
