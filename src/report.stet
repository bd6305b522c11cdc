// Lays out what the command prints.
import unicode
import ./estimates { drop_routes, fault_loop, fault_routes }
import ./figures { plain }
import ./findings { Finding }
import ./limits { Limits }
import ./loads { generator_load, span_loads }
import ./network { Network, Phase, Span }

// Says what was checked, and against which limits.
pub fn summary(network: Network, limits: Limits) -> Text {
  generator = network.generator
  poles = network.spans.size.with_noun("pole", "poles")
  houses = network.houses.size.with_noun("house", "houses")
  load = generator_load(network)
  by_phase = Phase.all.map(phase => "{figures.watts(load.on(phase))} on {phase.letter}")
  lowest = figures.share_of_volts(generator, 100 - limits.drop)
  gap = figures.share_of_volts(generator, limits.gap)
  """
    {generator.name}: {generator.volts} V, {poles}, {houses}
    Evening load: {by_phase.join(", ")}
    Limits: at least {lowest} at a house, a fault of {plain(limits.fault)} times the fuse,
      each phase's load within {plain(limits.imbalance)}% of the average, phases within {gap} at a pole

    """
}

// A row for each span: its load, and the voltage and fault current at its far end.
pub fn span_table(network: Network) -> Text {
  generator = network.generator
  loads = span_loads(network)
  drops = Phase.all.map(phase => drop_routes(network, phase))
  faults = fault_routes(network)
  headings: List<Text> = [
    "Span", "Load A", "Load B", "Load C", "Volts A", "Volts B", "Volts C", "Fault",
  ]
  var rows = List.filled(1, headings)
  for at, span in network.spans {
    watts = phase_cells(span, phase => figures.watts(loads[at].on(phase)))
    volts = phase_cells(span, phase => figures.volts_left(generator, drops[Int(phase)][at].total))
    fault = figures.fault_amps(generator, fault_loop(generator, faults[at]))
    rows.push([network.span_name(at)] + watts + volts + [fault])
  }

  unicode.format_table(rows, [:left, :right, :right, :right, :right, :right, :right, :right])
}

fn phase_cells(span: Span, cell: fn(Phase) -> Text) -> List<Text> {
  Phase.all.map(phase => if span.phases.has(phase) { cell(phase) } else { "-" })
}

pub fn verdict(findings: [Finding]) -> Text {
  if findings.is_empty() { return "No findings.\n" }
  var text = ""
  for index, finding in findings {
    label = "{index + 1}. "
    text.add("{label}{finding.heading}\n")
    for detail in finding.details { text.add("{" ".repeat(label.size)}{detail}\n") }
    text.add("\n")
  }

  text + "{findings.size.with_noun("finding", "findings")}.\n"
}
