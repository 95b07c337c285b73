// Finds the cheapest way along a branch. A taut line only bends at the tip of a gap or at the end
// of a bridge, so a route is a list of those places, with a straight walk from each to the next.
import ./gap { Gap }
import ./point { Point, distance, longest_line }

// With these limits, no route's cost can overflow.
pub const most_gaps = 100
const highest_price = 1_000_000_000
const most_recruits = 1_000
const dearest_step = highest_price * (2 * longest_line + most_recruits)

pub type Price = Int where 0 <= it <= highest_price
pub type Recruits = Int where 0 <= it <= most_recruits

// A place that a route can pass through. Only at a bridge do the entry and the exit differ.
pub data Stop {
  // The index of the gap that it belongs to. The nest comes before them all, and the food after.
  place: Int,
  entry: Point,
  exit: Point,
  // How many more ants would have to be recruited before it could be used.
  recruits: Recruits = 0,
}

// Walkers only care about length, but a planner has to weigh that against ants.
pub data Prices { length: Price = 1, recruit: Price = 0 }

// Whether a straight line passes a gap on the side where there's wood.
fn clears(gap: Gap, from: Point, to: Point) -> Bool {
  claim never panics

  tip = gap.tip()
  tip_below_line = (tip.y - from.y) * (to.x - from.x) - (to.y - from.y) * (tip.x - from.x)
  tip_below_line * gap.edge.outward >= 0
}

// The wood between neighboring gaps is solid, so only the gaps that a walk skips can be in its way.
pub fn can_walk(gaps: [Gap], from: Stop, to: Stop) -> Bool {
  claim never panics

  -1 <= from.place < to.place <= gaps.size
    and gaps[from.place + 1..to.place].all(gap => clears(gap, from.exit, to.entry))
}

pub fn step_cost(prices: Prices, from: Stop, to: Stop) -> Int {
  claim never panics
  claim result == cost_between(prices, from, to) and 0 <= result <= dearest_step

  length = distance(from.exit, to.entry) + distance(to.entry, to.exit)
  prices.length * length + prices.recruit * to.recruits
}

// Whether `route` starts at the first of `stops`, keeps to them, and never steps into a gap.
pub spec fn is_route(gaps: [Gap], stops: [Stop], route: [Stop]) -> Bool {
  if route.size <= 1 { return route.size == 1 and stops.first() == route[0] }
  last = route.size - 1
  is_route(gaps, stops, route[..last])
    and stops.has(route[last])
    and can_walk(gaps, route[last - 1], route[last])
}

pub spec fn cost_of(prices: Prices, route: [Stop]) -> Int {
  claim result >= 0

  if route.size <= 1 { return 0 }
  last = route.size - 1
  cost_of(prices, route[..last]) + cost_between(prices, route[last - 1], route[last])
}

pub spec fn recruits_for(route: [Stop]) -> Int { route.sum(stop => Int(stop.recruits)) }

pub spec fn cost_between(prices: Prices, from: Stop, to: Stop) -> Int {
  prices.length * (distance(from.exit, to.entry) + distance(to.entry, to.exit))
    + prices.recruit * to.recruits
}

// The stops go from left to right, and the first has its place to itself.
pub spec fn is_in_order(stops: [Stop]) -> Bool {
  every later in 1..stops.size {
    stops[0].place < stops[later].place
      and every earlier in 0..later { stops[earlier].place <= stops[later].place }
  }
}

// There's a stop at the nest and at every gap, and none beyond the food.
pub spec fn covers(gaps: [Gap], stops: [Stop]) -> Bool {
  (every stop in stops { -1 <= stop.place <= gaps.size })
    and every place in -1..gaps.size { has_stop_at(stops, place) }
}

pub spec fn has_stop_at(stops: [Stop], place: Int) -> Bool {
  any stop in stops { stop.place == place }
}

pub data Route { stops: List<Stop>, cost: Int }

// Returns the cheapest route from the first of `stops` to the last.
pub fn cheapest(gaps: [Gap], stops: [Stop], prices: Prices) -> Route {
  proved require stops.size > 0 and is_in_order(stops)
  proved require gaps.size <= most_gaps and covers(gaps, stops)

  claim never panics
  claim is_route(gaps, stops, result.stops) and result.stops.last() == stops.last()
  claim result.cost == cost_of(prices, result.stops)
  claim every other: List<Stop> {
    if is_route(gaps, stops, other) and other.last() == stops.last() {
      result.cost <= cost_of(prices, other)
    }
  }

  // routes[i] is the cheapest route to stops[i].
  var routes: List<Route> = [Route { stops: [stops[0]], cost: 0 }]
  for next in 1..stops.size {
    invariant routes.size == next
    invariant every i in 0..next {
      is_route(gaps, stops, routes[i].stops)
        and routes[i].stops.last() == stops[i]
        and routes[i].stops.size <= stops[i].place + 2
        and routes[i].cost == cost_of(prices, routes[i].stops)
    }

    // This is what makes each route the cheapest.
    invariant routes[0].cost == 0 and has_no_shortcut(gaps, stops, prices, routes)
    invariant every i in 0..next { 0 <= routes[i].cost <= (stops[i].place + 1) * dearest_step }

    prove has_stop_at(stops, stops[next].place - 1)
    (from, cost) = best_approach(gaps, stops, prices, routes)
    routes.push(Route { stops: routes[from].stops + [stops[next]], cost })
  }

  prove every other: List<Stop> {
    if is_route(gaps, stops, other) and other.last() == stops.last() {
      routes[stops.size - 1].cost <= cost_of(prices, other)
    }
  } by {
    nothing_is_cheaper(gaps, stops, prices, routes, other, stops.size - 1)
  }

  routes[stops.size - 1]
}

// Returns which route to extend to the first stop that has none, and what it then costs.
fn best_approach(gaps: [Gap], stops: [Stop], prices: Prices, routes: [Route]) -> (Int, Int) {
  proved require routes.size < stops.size
  proved require any i in 0..routes.size { stops[i].place + 1 == stops[routes.size].place }
  proved require 0 <= stops[routes.size].place <= gaps.size
  proved require every route in routes { 0 <= route.cost <= (most_gaps + 1) * dearest_step }

  spec goal = stops[routes.size]
  claim never panics
  claim 0 <= result.0 < routes.size and can_walk(gaps, stops[result.0], goal)
  claim 0 <= result.1 - routes[result.0].cost <= dearest_step
  claim result.1 == routes[result.0].cost + cost_between(prices, stops[result.0], goal)
  claim every i in 0..routes.size {
    if can_walk(gaps, stops[i], goal) {
      result.1 <= routes[i].cost + cost_between(prices, stops[i], goal)
    }
  }

  next = stops[routes.size]
  var best: (Int, Int)? = none
  for from, route in routes {
    invariant every i in 0..from {
      if can_walk(gaps, stops[i], next) {
        best is some((_, least)) and least <= routes[i].cost + cost_between(prices, stops[i], next)
      }
    }

    if not can_walk(gaps, stops[from], next) { continue }
    cost = route.cost + step_cost(prices, stops[from], next)
    if best is some((_, least)) and least <= cost { continue }
    best = (from, cost)
  }

  best else panic("a gap has no stop")
}

// No one step gets to a stop more cheaply than the route that was found for it.
spec fn has_no_shortcut(gaps: [Gap], stops: [Stop], prices: Prices, routes: [Route]) -> Bool {
  routes.size <= stops.size and every to in 0..routes.size {
    every from in 0..to {
      if can_walk(gaps, stops[from], stops[to]) {
        routes[to].cost <= routes[from].cost + cost_between(prices, stops[from], stops[to])
      }
    }
  }
}

// If no one step is a shortcut then no whole route is, by induction on its length.
proof fn nothing_is_cheaper(
  gaps: [Gap],
  stops: [Stop],
  prices: Prices,
  routes: [Route],
  other: [Stop],
  end: Int,
) {
  require routes.size == stops.size and 0 <= end < stops.size
  require routes[0].cost == 0 and has_no_shortcut(gaps, stops, prices, routes)
  require is_in_order(stops)

  claim if is_route(gaps, stops, other) and other.last() == stops[end] {
    routes[end].cost <= cost_of(prices, other)
  }

  if other.size > 1 and stops.find(other[other.size - 2]) is some(before) {
    nothing_is_cheaper(gaps, stops, prices, routes, other[..other.size - 1], before)
  }
}
