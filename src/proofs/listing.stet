// Why the network has just what the lines say: they all go into the draft, and it all goes into the
// network.
part of listing

spec fn Draft.has(self, entry: Entry) -> Bool {
  match entry {
    :generator(generator) => @generator?.entry == generator
    :limits(limits) => @limits?.entry == limits
    :wire(wire) => @wires.get(wire.name)?.entry == wire
    :pole(pole) => @poles.get(pole.name)?.entry == pole
    :house(house) => @houses.get(house.name)?.entry == house
  }
}

// Whether every line could be read, and the draft has just their entries.
spec fn Draft.is_made_of(self, lines: [Reading]) -> Bool {
  (every line in lines { line is not :unreadable(_) })
    and (every entry: Entry { @has(entry) == lists(lines, entry) })
    and @poles.size == pole_count(lines)
    and @houses.size == house_count(lines)
}

spec fn Draft.knows_every_name(self, generator: Str) -> Bool {
  not @poles.has(generator) and every _, house in @houses { @poles.has(house.entry.pole) }
}

spec fn Draft.hangs_from(self, pole: Text, from: Str) -> Bool {
  @poles.get(pole) is some(listed) and listed.entry.from == from
}

// Whether `pole` is fed by the generator or by one of `earlier`.
spec fn Draft.can_follow(self, generator: Str, earlier: [Text], pole: Text) -> Bool {
  @poles.get(pole) is some(listed)
    and (listed.entry.from == generator or earlier.has(listed.entry.from))
}

spec fn Draft.is_outward(self, generator: Str, order: [Text]) -> Bool {
  order.all_distinct(name => name)
    and every at in 0..order.size { @can_follow(generator, order[..at], order[at]) }
}

spec fn Draft.made_span(self, network: Network, at: Int) -> Bool {
  0 <= at < network.spans.size
    and @poles.get(network.spans[at].pole) is some(pole)
    and is_span_for(network, at, pole.entry)
    and @has(:wire(network.spans[at].wire))
    and @has(:wire(network.spans[at].neutral))
}

// Whether the network has the draft's poles and houses, once each.
spec fn Draft.became(self, network: Network) -> Bool {
  network.spans.size == @poles.size
    and network.houses.size == @houses.size
    and network.spans.all_distinct(span => span.pole)
    and (every at in 0..network.spans.size { @made_span(network, at) })
    and (every name, _ in @poles { network.spans.any(span => span.pole == name) })
    and every at, house in network.houses {
      is_house_for(network, house, @houses.values()[at].entry)
    }
}

proof fn draft_passes_everything_on(lines: [Reading], draft: Draft, listing: Listing) {
  spec network = listing.network

  require draft.is_made_of(lines), draft.became(network)
  require draft.generator?.entry == network.generator
  require listing.limits == (draft.limits?.entry else Limits {})

  claim leaves_nothing_out(listing, lines)
  claim makes_nothing_up(listing, lines)

  prove every _, pole in draft.poles { keeps(listing, :pole(pole.entry)) }
  prove every at, house in draft.houses.values() {
    is_house_for(network, network.houses[at], house.entry)
  }

  prove every _, house in draft.houses { keeps(listing, :house(house.entry)) }
  prove every entry: Entry {
    if draft.has(entry) { keeps(listing, entry) }
  }

  prove every _, pole in draft.poles { lists(lines, :pole(pole.entry)) }
  prove every house in draft.houses.values() {
    draft.has(:house(house.entry)) and lists(lines, :house(house.entry))
  }

  prove every at, house in network.houses { house.name == draft.houses.keys()[at] }
  prove network.houses.all_distinct(house => house.name)
  prove every at in 0..network.spans.size {
    lines.any(line => line is :entry(:pole(pole)) and is_span_for(network, at, pole))
  }

  prove every house in network.houses {
    lines.any(line => line is :entry(:house(listed)) and is_house_for(network, house, listed))
  }
}
