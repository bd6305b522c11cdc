// Adds up an amount, such as resistance, along the route from the generator to each pole.
import ./network { Network, Span, feeds }

// `largest` is the span that contributes most to `total`, and `largest_part` is what it adds.
pub data Route { total: i128, largest: Size, largest_part: i128 }

pub spec fn sum_along(spans: [Span], amounts: [Int], end: Int) -> Int {
  decreases end

  if not (0 <= end < spans.size and end < amounts.size) { return 0 }
  if spans[end].upstream is some(upstream) and upstream < end {
    sum_along(spans, amounts, upstream) + amounts[end]
  } else {
    amounts[end]
  }
}

// Of two spans that contribute the same, the one nearer the generator is named.
pub spec fn is_largest(spans: [Span], amounts: [Int], span: Int, end: Int) -> Bool {
  0 <= span < amounts.size and feeds(spans, span, end) and every other in 0..amounts.size {
    if feeds(spans, other, end) {
      amounts[other] < amounts[span] or (amounts[other] == amounts[span] and span <= other)
    }
  }
}

// Whether every figure in `route` is that of the way out to the end of span `end`.
pub spec fn is_route_to(spans: [Span], amounts: [Int], route: Route, end: Int) -> Bool {
  route.total == sum_along(spans, amounts, end)
    and is_largest(spans, amounts, route.largest, end)
    and route.largest_part == amounts[route.largest]
}

// Takes an amount for each span, and returns the route to the end of each span.
pub fn follow_outward(network: Network, amounts: [i128]) -> List<Route> {
  require amounts.size == network.spans.size
  claim result.size == network.spans.size
  claim every end in 0..result.size { is_route_to(network.spans, amounts, result[end], end) }

  var routes = List<Route>()
  for at, span in network.spans {
    // A span's route extends that of the one which feeds it, which is already right.
    invariant every end in 0..at { is_route_to(network.spans, amounts, routes[end], end) }

    var route = Route { total: amounts[at], largest: at, largest_part: amounts[at] }
    if span.upstream is some(upstream) {
      before = routes[upstream]
      if before.largest_part >= amounts[at] { route = before }
      route.total = before.total + amounts[at]
    }

    // Proving these two apart saves a long search.
    prove route.total == sum_along(network.spans, amounts, at),
      is_largest(network.spans, amounts, route.largest, at)
    routes.push(route)
  }

  routes
}
