// Lays out what the command prints.
import ./figures { plain }
import ./findings { Finding }
import ./limits { Limits }
import ./loads { generator_load }
import ./network { Network, Phase }

// Says what was checked, and against which limits.
pub fn summary(network: Network, limits: Limits) -> Text {
  generator = network.generator
  poles = network.spans.size.with_noun("pole", "poles")
  houses = network.houses.size.with_noun("house", "houses")
  load = generator_load(network)
  by_phase = Phase.all.map(phase => "{figures.watts(load.on(phase))} on {phase.letter}")
  lowest = figures.share_of_volts(generator, 100 - limits.drop)
  gap = figures.share_of_volts(generator, limits.gap)
  """
    {generator.name}: {generator.volts} V, {poles}, {houses}
    Evening load: {by_phase.join(", ")}
    Limits: at least {lowest} at a house, a fault of {plain(limits.fault)} times the fuse,
      each phase's load within {plain(limits.imbalance)}% of the average, phases within {gap} at a pole

    """
}

pub fn verdict(findings: [Finding]) -> Text {
  if findings.is_empty() { return "No findings.\n" }
  var text = ""
  for index, finding in findings {
    label = "{index + 1}. "
    text.add("{label}{finding.heading}\n")
    for detail in finding.details { text.add("{" ".repeat(label.size)}{detail}\n") }
    text.add("\n")
  }

  text + "{findings.size.with_noun("finding", "findings")}.\n"
}
