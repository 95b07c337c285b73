// Why searching among routes is as good as searching among plans.
part of forecast

// A stop is open now, or is a bridge that's still to be built, with the ants that it would take.
spec fn is_possible(branch: Branch, bridges: [Size], stop: Stop) -> Bool {
  branch.is_landmark(bridges, stop) or (stop.place >= bridges.size and is_new_bridge(branch, stop))
}

spec fn is_new_bridge(branch: Branch, stop: Stop) -> Bool {
  0 <= stop.place < branch.gaps.size
    and stop.recruits <= branch.gaps[stop.place].ants_to_reach_mouth()
    and branch.bridge_stop(stop.place, stop.recruits) == once_built(stop)
}

spec fn once_built(stop: Stop) -> Stop { Stop { ..stop, recruits: 0 } }

spec fn has_all_possible(branch: Branch, bridges: [Size], stops: [Stop]) -> Bool {
  every stop: Stop {
    if is_possible(branch, bridges, stop) { stops.has(stop) }
  }
}

spec fn recruits_for(route: [Stop]) -> Int { route.sum(stop => Int(stop.recruits)) }

// A route's cost is the price of its length and the price of its recruits.
proof fn cost_splits(prices: Prices, route: [Stop]) {
  require route.size > 0 and route[0].recruits == 0
  claim cost_of(prices, route)
    == prices.length * cost_of(Prices {}, route) + prices.recruit * recruits_for(route)

  if route.size > 1 { cost_splits(prices, route[..route.size - 1]) }
}

// A stop on some plan's trail, as the search sees it.
spec fn priced(branch: Branch, bridges: [Size], plan: [Size], stop: Stop) -> Stop {
  claim result.place == stop.place and result.entry == stop.entry and result.exit == stop.exit

  if branch.is_landmark(bridges, stop) { return stop }
  (some(gap), some(ants)) = (branch.gaps.get(stop.place), plan.get(stop.place)) else return stop
  Stop { ..stop, recruits: min(ants, gap.ants_to_reach_mouth()) }
}

// How many ants a plan adds to the finished bridges, up to and including this place.
spec fn spent(bridges: [Size], plan: [Size], place: Int) -> Int {
  require bridges.size <= plan.size

  plan[bridges.size..(place + 1).clamp(bridges.size, plan.size)].sum()
}

proof fn stop_is_searched(branch: Branch, bridges: [Size], plan: List<Size>, stop: Stop) {
  require is_plan(branch, bridges, plan) and branch.is_landmark(plan, stop)
  claim is_possible(branch, bridges, priced(branch, bridges, plan, stop))
}

proof fn stop_is_paid_for(
  branch: Branch,
  bridges: [Size],
  plan: List<Size>,
  from: Int,
  stop: Stop,
) {
  require is_plan(branch, bridges, plan) and branch.is_landmark(plan, stop) and from < stop.place
  claim spent(bridges, plan, from) + priced(branch, bridges, plan, stop).recruits
    <= spent(bridges, plan, stop.place)
}

// Every plan's trail is among the routes that are searched, and isn't charged for too many ants.
proof fn trail_is_searched(
  branch: Branch,
  bridges: [Size],
  stops: [Stop],
  prices: Prices,
  plan: List<Size>,
  trail: [Stop],
) {
  require has_all_possible(branch, bridges, stops) and stops.first() == branch.nest_stop()
  require is_plan(branch, bridges, plan) and is_route(branch.gaps, branch.open_stops(plan), trail)

  spec route = trail.map(stop => priced(branch, bridges, plan, stop))
  spec recruits = spent(bridges, plan, trail[trail.size - 1].place)
  claim is_route(branch.gaps, stops, route)
  claim cost_of(prices, route)
    <= prices.length * cost_of(Prices {}, trail) + prices.recruit * recruits

  last = trail.size - 1
  if last > 0 {
    trail_is_searched(branch, bridges, stops, prices, plan, trail[..last])
    prove route[..last] == trail[..last].map(stop => priced(branch, bridges, plan, stop))
    stop_is_searched(branch, bridges, plan, trail[last])
    stop_is_paid_for(branch, bridges, plan, trail[last - 1].place, trail[last])
  }
}

// More walkers for each pace of trail bring in at least as much.
proof fn better_ratio_pays(walkers: Int, length: Int, others: Int, other_length: Int) {
  require others >= 0 and length > 0 and other_length > 0
  require others * length <= walkers * other_length
  claim days_food(others, other_length) <= days_food(walkers, length)

  food = days_food(others, other_length)
  day = day_march * crumb_weight
  mul_monotonic(food * 2 * other_length, others * day, length)
  prove food * 2 * length * other_length <= walkers * day * other_length
  prove food * 2 * length <= walkers * day
}

// The prices are the walkers and the length of the best plan so far. If no route is cheaper than
// that plan's, then no plan gathers more.
proof fn plan_is_no_better(
  branch: Branch,
  bridges: [Size],
  stops: [Stop],
  prices: Prices,
  plan: List<Size>,
) {
  require has_all_possible(branch, bridges, stops) and stops.first() == branch.nest_stop()
  require is_plan(branch, bridges, plan) and prices.recruit > 0
  require every route: List<Stop> {
    if is_route(branch.gaps, stops, route) and route.last() == branch.food_stop() {
      (branch.colony - bridges.sum()) * prices.recruit <= cost_of(prices, route)
    }
  }

  claim tally_of(branch, plan) <= days_food(prices.length, prices.recruit)

  trail = shortest_trail(branch, plan)
  trail_is_searched(branch, bridges, stops, prices, plan, trail.stops)
  route = trail.stops.map(stop => priced(branch, bridges, plan, stop))
  prove route.last() == branch.food_stop()
  prove (branch.colony - bridges.sum()) * prices.recruit <= cost_of(prices, route)
  prove spent(bridges, plan, branch.gaps.size) == plan.sum() - bridges.sum()
  better_ratio_pays(prices.length, prices.recruit, branch.colony - plan.sum(), trail.length)
}
