// Decides how well each span is protected by the nearest fuse on the way to it.
import ./estimates { fault_loop, fault_routes, loops_in, nano_ohms_per_ohm }
import ./limits { Limits }
import ./network { Amps, Generator, Network, Span, Tenths, feeds }
import ./routes { Route, is_route_to, sum_along }

// `span` is the one that starts at the fuse.
pub data Fuse { span: Size, amps: Amps }

pub data Protection {
  fuse: Fuse,
  route: Route,  // The wires' resistance to a fault at the span's far end.
  misses_fault: Bool,
  exceeds_wire: Bool,
}

// A fault or a lone phase sends the same current through both conductors, so the weaker one counts.
pub fn wire_rating(span: Span) -> Amps {
  claim result <= span.wire.amps and result <= span.neutral.amps
  claim result == span.wire.amps or result == span.neutral.amps

  min(span.wire.amps, span.neutral.amps)
}

spec fn is_nearest(spans: [Span], fuse: Fuse?, end: Int) -> Bool {
  (if fuse is some(found) {
    feeds(spans, found.span, end) and spans[found.span].fuse == found.amps
  })
    and every span in 0..spans.size {
      if feeds(spans, span, end) and spans[span].fuse is not none {
        fuse is some(found) and span <= found.span
      }
    }
}

// The fuse that guards span `end`, if there's one between it and the generator.
pub spec fn fuse_of(network: Network, end: Int) -> Fuse? {
  decreases end
  claim is_nearest(network.spans, result, end)

  if not 0 <= end < network.spans.size { return none }
  if network.spans[end].fuse is some(amps) { return Fuse { span: end, amps } }
  if network.spans[end].upstream is some(upstream) { fuse_of(network, upstream) } else { none }
}

fn nearest_fuses(network: Network) -> List<Fuse?> {
  claim result.size == network.spans.size
  claim every end in 0..result.size { result[end] == fuse_of(network, end) }

  var fuses = List<Fuse?>()
  for at, span in network.spans {
    var fuse: Fuse? = none
    if span.upstream is some(upstream) { fuse = fuses[upstream] }
    if span.fuse is some(amps) { fuse = Fuse { span: at, amps } }
    fuses.push(fuse)
  }

  fuses
}

fn misses_fault(generator: Generator, route: Route, fuse: Amps, limits: Limits) -> Bool {
  // The fuse's amps and the multiple are both in tenths.
  fault_loop(generator, route) * (fuse.units * limits.fault.units)
    > generator.volts * nano_ohms_per_ohm * 100
}

// The largest fuse that would notice a fault at the end of `route`. It's 0 if none would.
pub fn largest_fuse(generator: Generator, route: Route, limits: Limits) -> Tenths {
  require route.total >= 0
  claim every fuse: Amps {
    misses_fault(generator, route, fuse, limits) == (fuse > result)
  }

  divisor = fault_loop(generator, route) * limits.fault.units
  Tenths.units(Int(generator.volts * nano_ohms_per_ohm * 100 / divisor))
}

// Whether a fault at the end of a span draws at least this many hundredths of an amp. The
// generator's ohms are in ten-thousandths, each of which is 100,000 nano-ohms.
spec fn fault_draws(network: Network, end: Int, hundredths: Int) -> Bool {
  nano_ohms =
    network.generator.ohms.units * 100_000 + sum_along(network.spans, loops_in(network), end)

  // A volt is a billion nano-ohms times a hundred hundredths of an amp.
  nano_ohms * hundredths <= network.generator.volts * 1_000_000_000 * 100
}

// Whether a span's fuse is too large to notice a fault at its end.
pub spec fn is_fault_missed(network: Network, limits: Limits, end: Int) -> Bool {
  fuse_of(network, end) is some(fuse)
    and not fault_draws(network, end, fuse.amps.units * limits.fault.units)
}

// Whether a span's fuse is above the rating of either of its conductors.
pub spec fn is_wire_exceeded(network: Network, end: Int) -> Bool {
  0 <= end < network.spans.size
    and fuse_of(network, end) is some(fuse)
    and (fuse.amps > network.spans[end].wire.amps or fuse.amps > network.spans[end].neutral.amps)
}

// Returns an entry for every span, which is none if there's no fuse on the way to it.
pub fn span_protection(network: Network, limits: Limits) -> List<Protection?> {
  claim result.size == network.spans.size
  claim every end in 0..result.size { is_nearest(network.spans, result[end]?.fuse, end) }
  claim every end in 0..result.size { result[end]?.fuse == fuse_of(network, end) }
  claim every end in 0..result.size {
    if result[end] is some(found) {
      found.misses_fault == is_fault_missed(network, limits, end)
        and found.exceeds_wire == is_wire_exceeded(network, end)
        and is_route_to(network.spans, loops_in(network), found.route, end)
    }
  }

  // Whatever the limits say, a fuse never passes if a fault would draw less than its rating.
  claim every end in 0..result.size {
    if result[end] is some(found) and not found.misses_fault {
      fault_draws(network, end, found.fuse.amps.units * 10)
    }
  }

  routes = fault_routes(network)
  fuses = nearest_fuses(network)
  List.filled_by(network.spans.size, at => {
    fuses[at].map(fuse => Protection {
      fuse,
      route: routes[at],
      misses_fault: misses_fault(network.generator, routes[at], fuse.amps, limits),
      exceeds_wire: fuse.amps > wire_rating(network.spans[at]),
    })
  })
}
