// Finds the dim houses, and groups them by the span where they lose the most.
import ./estimates { dimmest_phase, drop_by, drop_routes, drops_in, exceeds_share, share_as_drop }
import ./limits { Limits }
import ./network { Network, Phase }
import ./phases { PerPhase }
import ./routes { Route, is_largest, is_route_to }

// `house` is a position in the network's houses. `phase` is its lowest, and `route` has what that
// loses on the way there.
pub data DimHouse { house: Size, phase: Phase, route: Route }

// What `phase` has lost by a house's pole.
pub spec fn drop_on(network: Network, house: Int, phase: Phase) -> Int {
  if not 0 <= house < network.houses.size { return 0 }
  drop_by(network, network.houses[house].span, phase)
}

// The phase that a house is judged by.
spec fn lowest_phase(network: Network, house: Int) -> Phase {
  if not 0 <= house < network.houses.size { return :a }
  if network.houses[house].hookup is :one(phase) { return phase }
  a = drop_on(network, house, :a)
  b = drop_on(network, house, :b)
  c = drop_on(network, house, :c)
  if c > max(a, b) { :c } else if b > a { :b } else { :a }
}

// What a house's lowest phase loses.
pub spec fn drop_at(network: Network, house: Int) -> Int {
  drop_on(network, house, lowest_phase(network, house))
}

// What a house's highest phase loses. It's negative if that phase is above the generator's voltage.
pub spec fn least_drop_at(network: Network, house: Int) -> Int {
  if not 0 <= house < network.houses.size { return 0 }
  if network.houses[house].hookup is :one(phase) { return drop_on(network, house, phase) }
  min(drop_on(network, house, :a), min(drop_on(network, house, :b), drop_on(network, house, :c)))
}

pub spec fn is_dim(network: Network, limits: Limits, house: Int) -> Bool {
  exceeds_share(network.generator, drop_at(network, house), limits.drop)
}

// A house is judged by the lowest of its own phases, and in a tie by the first. So it's never
// passed while one of them is too low.
pub proof fn no_low_phase_is_missed(network: Network, house: Int, phase: Phase) {
  require 0 <= house < network.houses.size, network.houses[house].hookup.has(phase)
  claim network.houses[house].hookup.has(lowest_phase(network, house))
  claim drop_on(network, house, phase) <= drop_at(network, house)
  claim if drop_on(network, house, phase) == drop_at(network, house) {
    Int(lowest_phase(network, house)) <= Int(phase)
  }
}

spec fn loses_most_in(network: Network, house: Int, span: Int) -> Bool {
  0 <= house < network.houses.size
    and is_largest(
      network.spans,
      drops_in(network, lowest_phase(network, house)),
      span,
      network.houses[house].span,
    )
}

// Whether the route that's kept with a house is the one to its pole, on its lowest phase.
pub spec fn has_own_route(network: Network, dim: DimHouse) -> Bool {
  dim.house < network.houses.size
    and dim.phase == lowest_phase(network, dim.house)
    and is_route_to(
      network.spans,
      drops_in(network, dim.phase),
      dim.route,
      network.houses[dim.house].span,
    )
}

// Returns the dim houses, in the network's order.
fn dim_houses(network: Network, limits: Limits) -> List<DimHouse> {
  claim every house in 0..network.houses.size {
    result.count(dim => dim.house == house) == if is_dim(network, limits, house) { 1 } else { 0 }
  }

  claim every dim in result { has_own_route(network, dim) }

  routes = PerPhase(phase => drop_routes(network, phase))
  allowed = share_as_drop(network.generator, limits.drop)
  var found = List<DimHouse>()
  for at, house in network.houses {
    invariant every dim in found { dim.house < at }

    // Each house so far is listed once if it's dim, and otherwise not at all.
    invariant every done in 0..at {
      found.count(dim => dim.house == done) == if is_dim(network, limits, done) { 1 } else { 0 }
    }

    lowest = dimmest_phase(PerPhase(phase => routes.on(phase)[house.span].total), house.hookup)
    route = routes.on(lowest)[house.span]
    if route.total > allowed { found.push(DimHouse { house: at, phase: lowest, route }) }
  }

  found
}

// Returns one group for each span: the dim houses that lose more there than anywhere else.
pub fn dim_houses_by_span(network: Network, limits: Limits) -> List<List<DimHouse>> {
  claim result.size == network.spans.size

  // A dim house is listed once, under its weak span, and nowhere else. No other house is listed.
  claim every span in 0..result.size {
    every house in 0..network.houses.size {
      result[span].count(dim => dim.house == house)
        == if is_dim(network, limits, house) and loses_most_in(network, house, span) {
          1
        } else {
          0
        }
    }
  }

  // The finding takes its voltages and its span's name from these routes.
  claim every span in 0..result.size {
    every dim in result[span] { has_own_route(network, dim) and dim.route.largest == span }
  }

  // No dim house goes unreported for want of a span to blame.
  claim every house in 0..network.houses.size {
    if is_dim(network, limits, house) {
      any span in 0..result.size { result[span].any(dim => dim.house == house) }
    }
  }

  found = dim_houses(network, limits)
  prove every house in 0..network.houses.size {
    if is_dim(network, limits, house) { found.any(dim => dim.house == house) }
  }

  var groups = List.filled(network.spans.size, List<DimHouse>())
  for at, dim in found {
    invariant groups.size == network.spans.size
    invariant every span in 0..groups.size {
      groups[span] == found[..at].filter(each => each.route.largest == span)
    }

    groups[dim.route.largest].push(dim)
  }

  groups
}

pub spec fn times_in(group: [DimHouse], house: Int) -> Int {
  group.count(dim => dim.house == house)
}

pub spec fn blames(group: [DimHouse], span: Int) -> Bool {
  group.any(dim => dim.route.largest == span)
}

// Whether these are all dim houses that lose most in the same span.
pub spec fn is_true_group(network: Network, limits: Limits, group: [DimHouse]) -> Bool {
  group.size > 0 and every dim in group {
    is_dim(network, limits, dim.house)
      and has_own_route(network, dim)
      and dim.route.largest == group[0].route.largest
  }
}

// Whether the groups name each dim house once and no other, and no two blame the same span.
spec fn is_grouping(network: Network, limits: Limits, groups: [List<DimHouse>]) -> Bool {
  (every house in 0..network.houses.size {
    groups.sum(group => times_in(group, house)) == Int(is_dim(network, limits, house))
  }) and every span in 0..network.spans.size { groups.sum(group => Int(blames(group, span))) <= 1 }
}

// The dimmest house comes first in each group, and its group comes first among them.
pub fn dim_groups(network: Network, limits: Limits) -> List<List<DimHouse>> {
  claim every group in result { is_true_group(network, limits, group) }
  claim is_grouping(network, limits, result)

  by_span = dim_houses_by_span(network, limits)
  prove every house in 0..network.houses.size {
    by_span.sum(group => times_in(group, house)) == Int(is_dim(network, limits, house))
  } by {
    only_one_counts(by_span, group => times_in(group, house))
  }

  prove every span in 0..network.spans.size {
    by_span.sum(group => Int(blames(group, span))) <= 1
  } by {
    only_one_counts(by_span, group => Int(blames(group, span)))
  }

  groups = by_span.filter(group => not group.is_empty())
  prove every group in groups { is_true_group(network, limits, group) }
  prove is_grouping(network, limits, groups)
  ordered = groups.map(group => dimmest_first(group))
  prove every group in ordered { is_true_group(network, limits, group) }
  prove is_grouping(network, limits, ordered)
  ordered.sorted_by(group => -group[0].route.total)
}

fn dimmest_first(group: [DimHouse]) -> List<DimHouse> {
  claim is_permutation(result, group)
  claim every at in 1..result.size { result[at - 1].route.total >= result[at].route.total }
  claim every house: Int { times_in(result, house) == times_in(group, house) }
  claim every span: Int { blames(result, span) == blames(group, span) }

  group.sorted_by(dim => -dim.route.total)
}

// If at most one item counts, and only for 1, the sum says whether there is one.
proof fn only_one_counts<T: Exact>(items: [T], count: fn(T) -> Int) {
  require every item in items { 0 <= count(item) <= 1 }
  require every at in 0..items.size {
    every earlier in 0..at { count(items[at]) == 0 or count(items[earlier]) == 0 }
  }

  claim items.sum(count) == Int(items.any(item => count(item) > 0))
  decreases items.size

  if items.size > 0 { only_one_counts(items[..items.size - 1], count) }
}
