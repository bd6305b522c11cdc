// Gathers the badly protected spans into one problem of each kind for each fuse.
import ./limits { Limits }
import ./loads { span_loads }
import ./network { Network, Phase }
import ./overloads { draws_more_than }
import ./protection { Fuse, span_protection, wire_rating }
import ./routes { Route }

// A fuse that wouldn't notice a fault at the end of `spans` spans.
pub data BlindFuse {
  fuse: Fuse,
  spans: Size,
  farthest: Size,  // The one of those with the most resistance on the way to its end.
  route: Route,    // That resistance.
  first: Size,     // The first of those on the way to `farthest`.
}

pub data OversizedFuse { fuse: Fuse, thinnest: Size }
pub data UndersizedFuse { fuse: Fuse, phase: Phase, watts: Size }

// Each list is in the order of the fuses' spans.
pub data FuseProblems {
  unfused: List<Size> = [],  // Spans that leave the generator with no fuse.
  blind: List<BlindFuse> = [],
  oversized: List<OversizedFuse> = [],
  undersized: List<UndersizedFuse> = [],
}

// Every span without protection is on a line that leaves the generator with no fuse.
fn unfused_lines(network: Network) -> List<Size> {
  var lines = List<Size>()
  for at, span in network.spans {
    if span.upstream is none and span.fuse is none { lines.push(at) }
  }

  lines
}

fn blind_fuses(network: Network, limits: Limits) -> List<BlindFuse> {
  protection = span_protection(network, limits)
  var by_fuse = Map<Size, BlindFuse>()
  for at, entry in protection {
    found = entry else continue
    if not found.misses_fault { continue }
    edit blind = by_fuse.get_or_insert(found.fuse.span, BlindFuse {
      fuse: found.fuse,
      spans: 0,
      farthest: at,
      route: found.route,
      first: at,
    })

    blind.spans += 1
    if found.route.total > blind.route.total {
      blind.farthest = at
      blind.route = found.route
    }
  }

  var fuses = by_fuse.values().sorted_by(blind => blind.fuse.span)
  for edit blind in fuses {
    blind.first = blind.farthest
    while blind.first != blind.fuse.span
        and network.spans[blind.first].upstream is some(upstream)
        and protection[upstream]?.misses_fault == true {
      blind.first = upstream
    }
  }

  fuses
}

fn oversized_fuses(network: Network, limits: Limits) -> List<OversizedFuse> {
  var by_fuse = Map<Size, OversizedFuse>()
  for at, entry in span_protection(network, limits) {
    found = entry else continue
    if not found.exceeds_wire { continue }
    edit oversized =
      by_fuse.get_or_insert(found.fuse.span, OversizedFuse { fuse: found.fuse, thinnest: at })
    if wire_rating(network.spans[at]) < wire_rating(network.spans[oversized.thinnest]) {
      oversized.thinnest = at
    }
  }

  by_fuse.values().sorted_by(oversized => oversized.fuse.span)
}

fn undersized_fuses(network: Network) -> List<UndersizedFuse> {
  var fuses = List<UndersizedFuse>()
  for at, load in span_loads(network) {
    amps = network.spans[at].fuse else continue
    phase = load.heaviest()
    if draws_more_than(load.on(phase), network.generator.volts, amps) {
      fuses.push(UndersizedFuse { fuse: Fuse { span: at, amps }, phase, watts: load.on(phase) })
    }
  }

  fuses
}

pub fn fuse_problems(network: Network, limits: Limits) -> FuseProblems {
  FuseProblems {
    unfused: unfused_lines(network),
    blind: blind_fuses(network, limits),
    oversized: oversized_fuses(network, limits),
    undersized: undersized_fuses(network),
  }
}
