// Why the network has just what the lines say: they all go into the draft, and it all goes into the
// network.
part of listing

spec fn Draft.made_span(self, network: Network, at: Int) -> Bool {
  0 <= at < network.spans.size
    and @poles.get(network.spans[at].pole) is some(pole)
    and is_span_for(network, at, pole.entry)
    and @has(:wire(network.spans[at].wire))
    and @has(:wire(network.spans[at].neutral))
}

// Whether the network has the draft's poles and houses, once each.
spec fn Draft.became(self, network: Network) -> Bool {
  network.spans.size == @poles.size
    and network.houses.size == @houses.size
    and network.spans.all_distinct(span => span.pole)
    and (every at in 0..network.spans.size { @made_span(network, at) })
    and (every name, _ in @poles { network.spans.any(span => span.pole == name) })
    and every at, house in network.houses {
      is_house_for(network, house, @houses.values()[at].entry)
    }
}

proof fn draft_passes_everything_on(lines: [Reading], draft: Draft, listing: Listing) {
  spec network = listing.network

  require draft.is_made_of(lines), draft.became(network)
  require draft.generator?.entry == network.generator
  require listing.limits == (draft.limits?.entry else Limits {})

  claim leaves_nothing_out(listing, lines)
  claim makes_nothing_up(listing, lines)

  prove every _, pole in draft.poles { keeps(listing, :pole(pole.entry)) }
  prove every at, house in draft.houses.values() {
    is_house_for(network, network.houses[at], house.entry)
  }

  prove every _, house in draft.houses { keeps(listing, :house(house.entry)) }
  prove every entry: Entry {
    if draft.has(entry) { keeps(listing, entry) }
  }

  prove every _, pole in draft.poles { lists(lines, :pole(pole.entry)) }
  prove every house in draft.houses.values() {
    draft.has(:house(house.entry)) and lists(lines, :house(house.entry))
  }

  prove every at, house in network.houses { house.name == draft.houses.keys()[at] }
  prove network.houses.all_distinct(house => house.name)
  prove every at in 0..network.spans.size {
    lines.any(line => line is :entry(:pole(pole)) and is_span_for(network, at, pole))
  }

  prove every house in network.houses {
    lines.any(line => line is :entry(:house(listed)) and is_house_for(network, house, listed))
  }
}
