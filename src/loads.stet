// Totals the evening loads toward the generator.
part proofs/loads

import ./network { House, Network, Phase, Span, feeds }
import ./phases { PerPhase }

// Watts on each phase.
pub type Load = PerPhase<Size>

pub fn total_watts(load: Load) -> Int { load.a + load.b + load.c }

pub spec fn watts_on(network: Network, phase: Phase) -> Int {
  network.houses.sum(house => house.watts_on(phase))
}

pub fn generator_load(network: Network) -> Load {
  claim every phase: Phase { result.on(phase) == watts_on(network, phase) }

  PerPhase(phase => Size(network.houses.sum(house => house.watts_on(phase))))
}

// The watts on `phase` of all the houses that get their power through `span`.
pub spec fn watts_beyond(spans: [Span], houses: [House], span: Int, phase: Phase) -> Int {
  houses.sum(house => if feeds(spans, span, house.span) { house.watts_on(phase) } else { 0 })
}

pub spec fn are_loads_of(network: Network, loads: [Load]) -> Bool {
  loads.size == network.spans.size and every span, load in loads {
    every phase: Phase {
      load.on(phase) == watts_beyond(network.spans, network.houses, span, phase)
    }
  }
}

// Returns the load on each of the network's spans.
pub fn span_loads(network: Network) -> List<Load> {
  claim are_loads_of(network, result)

  totals = PerPhase(phase => phase_totals(network, phase))
  List.filled_by(network.spans.size, span => PerPhase(phase => totals.on(phase)[span]))
}

fn phase_totals(network: Network, phase: Phase) -> List<Size> {
  claim result.size == network.spans.size
  claim every span in 0..result.size {
    result[span] == watts_beyond(network.spans, network.houses, span, phase)
  }

  spans = network.spans
  var totals: List<Size> = List.filled(spans.size, 0)
  for at, house in network.houses {
    // Nothing has been passed upstream yet, so each span has just the houses on its own pole.
    invariant every span in 0..spans.size {
      totals[span] == gathered(spans, network.houses[..at], span, phase, spans.size)
    }

    totals[house.span] += house.watts_on(phase)
  }

  // A span comes after the one that feeds it, so its total is complete before it's passed on.
  for at in reverse 0..spans.size {
    invariant every span in 0..spans.size {
      totals[span] == gathered(spans, network.houses, span, phase, at)
    }

    prove every span in 0..spans.size {
      gathered(spans, network.houses, span, phase, at)
        == gathered(spans, network.houses, span, phase, at + 1)
          + if spans[at].upstream is some(upstream) and upstream == span {
            gathered(spans, network.houses, at, phase, at + 1)
          } else {
            0
          }
    } by {
      passing_on(spans, network.houses, span, phase, at)
    }

    if spans[at].upstream is some(upstream) { totals[upstream] += totals[at] }
  }

  totals
}
