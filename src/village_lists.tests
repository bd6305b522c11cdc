// Writes a test's village as a list, and edits that list as a technician would.
import ./electrical_model { model_phases, route }
import ./listing { read_listing }
import ./moves { Move }
import ./network { Network }
import ./villages { Gauge }

// The lines that a technician would write for a village.
pub fn listed(built: Network) -> List<Text> {
  generator = built.generator
  var lines: List<Text> = ["generator hydro volts={generator.volts} ohms={generator.ohms}"]
  for gauge in Gauge.all {
    lines.push("wire {gauge.name} ohms-per-km={gauge.ohms_per_km} amps={gauge.amps}")
  }

  for span in built.spans {
    from = if span.upstream is some(upstream) { built.spans[upstream].pole } else { "hydro" }
    phases = span.phases.map(phase => phase.name).join("")
    fuse = if span.fuse is some(amps) { "fuse={amps}" } else { "" }
    wires = "wire={span.wire.name} neutral={span.neutral.name}"
    lines.push("pole {span.pole} from={from} metres={span.metres} {wires} phases={phases} {fuse}")
  }

  for house in built.houses {
    letters = model_phases(house).map(phase => phase.name).join("")
    place = "pole={built.spans[house.span].pole} phase={letters}"
    fixed = if house.is_fixed { "fixed=yes" } else { "" }
    lines.push("house {house.name} {place} watts={house.watts} {fixed}")
  }

  lines
}

// Makes a move as the technician would, by changing letters in the list and reading it again. The
// spans of `built` have to be in the order that reading gives them.
pub fn moved_in_list(built: Network, move: Move) -> Network {
  var headings = List<Text>()
  for at, span in built.spans {
    if move.mover is :branch(first) and route(built, at).has(first) {
      headings.push("pole {span.pole} ")
    }
  }

  for at, house in built.houses {
    is_moved = match move.mover {
      :house(moved) => moved == at
      :branch(first) => route(built, house.span).has(first)
    }

    if is_moved { headings.push("house {house.name} ") }
  }

  lines = listed(built).map(line => if headings.any(heading => line.starts_with(heading)) {
    line.replace("={move.from.name} ", "={move.to.name} ")
  } else {
    line
  })

  read_listing(lines.join("\n")).network
}
