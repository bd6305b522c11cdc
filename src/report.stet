// Lays out what the command prints.
import unicode
import ./estimates { drop_routes, fault_loop, fault_routes }
import ./figures { plain }
import ./findings { Finding, all_findings }
import ./limits { Limits }
import ./loads { generator_load, span_loads }
import ./moves { Mover }
import ./network { Network, Phase, Span }
import ./phases { PerPhase }
import ./plans { Plan, Step }

// The whole report on one village, whose findings these are.
pub fn full_report(network: Network, limits: Limits, findings: [Finding], has_table: Bool) -> Text {
  claim result.ends_with(verdict(findings))

  var sections: List<Text> = [summary(network, limits)]
  if has_table { sections.push(span_table(network)) }
  sections.push(verdict(findings))
  sections.join("\n")
}

// Says what was checked, and against which limits.
fn summary(network: Network, limits: Limits) -> Text {
  generator = network.generator
  poles = network.spans.size.with_noun("pole", "poles")
  houses = network.houses.size.with_noun("house", "houses")
  load = generator_load(network)
  by_phase = Phase.all.map(phase => "{figures.watts(load.on(phase))} on {phase.letter}")
  lowest = figures.share_of_volts(generator, 100 - limits.drop)
  gap = figures.share_of_volts(generator, limits.gap)
  """
    {generator.name}: {generator.volts} V, {poles}, {houses}
    Evening load: {by_phase.join(", ")}
    Limits: at least {lowest} at a house, a fault of {plain(limits.fault)} times the fuse,
      each phase's load within {plain(limits.imbalance)}% of the average, phases within {gap} at a pole

    """
}

// A row for each span: its load, and the voltage and fault current at its far end.
fn span_table(network: Network) -> Text {
  generator = network.generator
  loads = span_loads(network)
  drops = PerPhase(phase => drop_routes(network, phase))
  faults = fault_routes(network)
  headings: List<Text> = [
    "Span", "Load A", "Load B", "Load C", "Volts A", "Volts B", "Volts C", "Fault",
  ]
  var rows = List.filled(1, headings)
  for at, span in network.spans {
    watts = phase_cells(span, phase => figures.watts(loads[at].on(phase)))
    volts = phase_cells(span, phase => figures.volts_left(generator, drops.on(phase)[at].total))
    fault = figures.fault_amps(generator, fault_loop(generator, faults[at]))
    rows.push([network.span_name(at)] + watts + volts + [fault])
  }

  unicode.format_table(rows, [:left, :right, :right, :right, :right, :right, :right, :right])
}

fn phase_cells(span: Span, cell: fn(Phase) -> Text) -> List<Text> {
  Phase.all.map(phase => if span.phases.has(phase) { cell(phase) } else { "-" })
}

spec fn shows(text: [u8], finding: Finding) -> Bool {
  text.contains(finding.heading) and every detail in finding.details { text.contains(detail) }
}

pub fn verdict(findings: [Finding]) -> Text {
  claim (result == "No findings.\n") == findings.is_empty()
  claim every finding in findings { shows(result, finding) }

  if findings.is_empty() { return "No findings.\n" }
  var text = ""
  for index, finding in findings {
    invariant every done in 0..index { shows(text, findings[done]) }

    text.add(numbered(index + 1, finding))
  }

  text + "{findings.size.with_noun("finding", "findings")}.\n"
}

fn numbered(number: Int, finding: Finding) -> Text {
  claim shows(result, finding)

  label = "{number}. "
  var text = "{label}{finding.heading}\n"
  for at, detail in finding.details {
    invariant text.contains(finding.heading)
    invariant every done in 0..at { text.contains(finding.details[done]) }

    text.add("{" ".repeat(label.size)}{detail}\n")
  }

  text + "\n"
}

// Lists a plan's moves, and then reports on the village that they leave.
pub fn advice(plan: Plan, limits: Limits, has_table: Bool) -> Text {
  claim plan.steps.is_empty() or result.ends_with(verdict(all_findings(plan.after, limits)))

  if plan.steps.is_empty() { return "No move helps.\n" }
  var text = "Moves, in order:\n"
  for index, step in plan.steps { text.add("{index + 1}. {instruction(plan.after, step)}\n") }
  if plan.is_cut_short { text.add("More moves would help.\n") }
  text.add("\nAfter {plan.steps.size.with_noun("move", "moves")}:\n")
  text + full_report(plan.after, limits, all_findings(plan.after, limits), has_table)
}

fn instruction(network: Network, step: Step) -> Text {
  mover = mover_name(network, step.move.mover)
  phases = "from {step.move.from.letter} to {step.move.to.letter}"
  dim = step.dim_houses.with_noun("dim house", "dim houses")
  lowest = figures.volts_left(network.generator, step.worst_drop)
  "Move {mover} {phases}, leaving {dim}. Lowest: {lowest}."
}

fn mover_name(network: Network, mover: Mover) -> Text {
  match mover {
    :house(at) => {
      house = network.houses[at]
      "house {house.name} (pole {network.spans[house.span].pole}, {figures.watts(house.watts)})"
    }
    :branch(first) => {
      is_beyond = network.spans_beyond(first)
      on_branch = network.houses.filter(house => is_beyond[house.span])
      poles = is_beyond.count(is_on => is_on).with_noun("pole", "poles")
      houses = on_branch.size.with_noun("house", "houses")
      watts = figures.watts(on_branch.sum(house => house.watts))
      "branch {network.span_name(first)} ({poles}, {houses}, {watts})"
    }
  }
}
