// Why searching among routes is as good as searching among plans.
part of forecast

// A stop is open now, or is a bridge that's still to be built, with the ants that it would take.
pub spec fn is_possible(branch: Branch, bridges: [Size], stop: Stop) -> Bool {
  branch.is_landmark(bridges, stop) or (stop.place >= bridges.size and is_new_bridge(branch, stop))
}

spec fn is_new_bridge(branch: Branch, stop: Stop) -> Bool {
  0 <= stop.place < branch.gaps.size
    and stop.recruits <= branch.gaps[stop.place].ants_to_reach_mouth()
    and branch.bridge_stop(stop.place, stop.recruits) == once_built(stop)
}

spec fn once_built(stop: Stop) -> Stop { Stop { ..stop, recruits: 0 } }

pub spec fn has_all_possible(branch: Branch, bridges: [Size], stops: [Stop]) -> Bool {
  every stop: Stop {
    if is_possible(branch, bridges, stop) { stops.has(stop) }
  }
}

// A route's cost is the price of its length and the price of its recruits.
pub proof fn cost_splits(prices: Prices, route: [Stop]) {
  require route.size > 0 and route[0].recruits == 0
  claim cost_of(prices, route)
    == prices.length * cost_of(Prices {}, route) + prices.recruit * recruits_for(route)

  if route.size > 1 { cost_splits(prices, route[..route.size - 1]) }
}

// A stop on some plan's trail, as the search sees it.
pub spec fn priced(branch: Branch, bridges: [Size], plan: [Size], stop: Stop) -> Stop {
  claim result.place == stop.place and result.entry == stop.entry and result.exit == stop.exit

  if branch.is_landmark(bridges, stop) { return stop }
  (some(gap), some(ants)) = (branch.gaps.get(stop.place), plan.get(stop.place)) else return stop
  Stop { ..stop, recruits: min(ants, gap.ants_to_reach_mouth()) }
}

// How many ants a plan adds to the finished bridges, up to and including this place.
spec fn spent(bridges: [Size], plan: [Size], place: Int) -> Int {
  require bridges.size <= plan.size

  plan[bridges.size..(place + 1).clamp(bridges.size, plan.size)].sum()
}

proof fn stop_is_searched(branch: Branch, bridges: [Size], plan: List<Size>, stop: Stop) {
  require is_plan(branch, bridges, plan) and branch.is_landmark(plan, stop)
  claim is_possible(branch, bridges, priced(branch, bridges, plan, stop))
}

proof fn stop_is_paid_for(
  branch: Branch,
  bridges: [Size],
  plan: List<Size>,
  from: Int,
  stop: Stop,
) {
  require is_plan(branch, bridges, plan) and branch.is_landmark(plan, stop) and from < stop.place
  claim spent(bridges, plan, from) + priced(branch, bridges, plan, stop).recruits
    <= spent(bridges, plan, stop.place)
}

// Every plan's trail is among the routes that are searched, and isn't charged for too many ants.
pub proof fn trail_is_searched(
  branch: Branch,
  bridges: [Size],
  stops: [Stop],
  prices: Prices,
  plan: List<Size>,
  trail: [Stop],
) {
  require has_all_possible(branch, bridges, stops) and stops.first() == branch.nest_stop()
  require is_plan(branch, bridges, plan) and is_route(branch.gaps, branch.open_stops(plan), trail)

  spec route = trail.map(stop => priced(branch, bridges, plan, stop))
  spec recruits = spent(bridges, plan, trail[trail.size - 1].place)
  claim is_route(branch.gaps, stops, route)
  claim cost_of(prices, route)
    <= prices.length * cost_of(Prices {}, trail) + prices.recruit * recruits

  last = trail.size - 1
  if last > 0 {
    trail_is_searched(branch, bridges, stops, prices, plan, trail[..last])
    stop_is_searched(branch, bridges, plan, trail[last])
    stop_is_paid_for(branch, bridges, plan, trail[last - 1].place, trail[last])
  }
}

// More walkers for each pace of trail bring in at least as much.
proof fn better_ratio_pays(walkers: Int, length: Int, others: Int, other_length: Int) {
  require others >= 0 and length > 0 and other_length > 0
  require others * length <= walkers * other_length
  claim days_food(others, other_length) <= days_food(walkers, length)

  food = days_food(others, other_length)
  day = day_march * crumb_weight
  prove food * 2 * length * other_length <= walkers * day * other_length
}

// The prices are the walkers and the length of the best plan so far. If no route is cheaper than
// that plan's, then no plan gathers more.
proof fn plan_is_no_better(
  branch: Branch,
  bridges: [Size],
  stops: [Stop],
  prices: Prices,
  plan: List<Size>,
) {
  require has_all_possible(branch, bridges, stops) and stops.first() == branch.nest_stop()
  require is_plan(branch, bridges, plan) and prices.recruit > 0
  require every route: List<Stop> {
    if is_route(branch.gaps, stops, route) and route.last() == branch.food_stop() {
      (branch.colony - bridges.sum()) * prices.recruit <= cost_of(prices, route)
    }
  }

  claim tally_of(branch, plan) <= days_food(prices.length, prices.recruit)

  trail = shortest_trail(branch, plan)
  trail_is_searched(branch, bridges, stops, prices, plan, trail.stops)

  route = trail.stops.map(stop => priced(branch, bridges, plan, stop))

  // The search weighed this plan's trail, and found it no cheaper.
  prove (branch.colony - bridges.sum()) * prices.recruit <= cost_of(prices, route)
  better_ratio_pays(prices.length, prices.recruit, branch.colony - plan.sum(), trail.length)
}

// The plan that builds a route's bridges, and no others.
pub spec fn plan_for(branch: Branch, bridges: [Size], route: [Stop]) -> [Size] {
  require bridges.size <= branch.gaps.size
  claim result.size == branch.gaps.size and result[..bridges.size] == bridges

  stop = route.last() else return bridges + branch.gaps[bridges.size..].map(_ => Size(0))
  plan = plan_for(branch, bridges, route[..route.size - 1])
  if bridges.size <= stop.place < plan.size {
    plan.with_item_at(stop.place, stop.recruits)
  } else {
    plan
  }
}

// Each of the route's stops is open once the plan has been carried out.
spec fn is_opened_by(branch: Branch, plan: [Size], route: [Stop]) -> Bool {
  every stop in route { branch.is_landmark(plan, once_built(stop)) }
}

pub proof fn plan_opens_route(branch: Branch, bridges: [Size], stops: [Stop], route: [Stop]) {
  require bridges.size <= branch.gaps.size and stops.first() == branch.nest_stop()
  require every stop in stops { is_possible(branch, bridges, stop) }
  require is_route(branch.gaps, stops, route)

  spec plan = plan_for(branch, bridges, route)
  spec end = route[route.size - 1]
  claim every stop in route { stop.place <= end.place }
  claim every place in bridges.size..plan.size { place <= end.place or plan[place] == 0 }
  claim plan.sum() == bridges.sum() + recruits_for(route)
  claim is_opened_by(branch, plan, route)

  if route.size > 1 {
    plan_opens_route(branch, bridges, stops, route[..route.size - 1])
  }
}

pub proof fn route_can_be_walked(branch: Branch, stops: [Stop], plan: List<Size>, route: [Stop]) {
  require is_route(branch.gaps, stops, route) and stops.first() == branch.nest_stop()
  require is_opened_by(branch, plan, route)
  claim is_route(branch.gaps, branch.open_stops(plan), route.map(once_built))
  claim cost_of(Prices {}, route.map(once_built)) == cost_of(Prices {}, route)

  last = route.size - 1
  if last > 0 { route_can_be_walked(branch, stops, plan, route[..last]) }
}

// Some plan leaves this many walkers, on a trail that's no longer than this.
spec fn is_within_reach(branch: Branch, bridges: [Size], walkers: Int, length: Int) -> Bool {
  any plan: List<Size> {
    is_plan(branch, bridges, plan)
      and branch.colony - plan.sum() == walkers
      and shortest_trail(branch, plan).length <= length
  }
}

// Any route that the search finds can be built, if there are enough ants.
proof fn route_is_within_reach(branch: Branch, bridges: [Size], stops: [Stop], route: [Stop]) {
  require bridges.size <= branch.gaps.size and stops.first() == branch.nest_stop()
  require every stop in stops { is_possible(branch, bridges, stop) }
  require is_route(branch.gaps, stops, route) and route.last() == branch.food_stop()
  require bridges.sum() + recruits_for(route) <= branch.colony

  spec walkers = branch.colony - bridges.sum() - recruits_for(route)
  claim is_within_reach(branch, bridges, walkers, cost_of(Prices {}, route))

  plan = plan_for(branch, bridges, route)
  plan_opens_route(branch, bridges, stops, route)
  route_can_be_walked(branch, stops, plan, route)
  prove route.map(once_built).last() == branch.food_stop()
  prove is_plan(branch, bridges, plan)
  prove shortest_trail(branch, plan).length <= cost_of(Prices {}, route)
}

// The search starts from the plan that builds nothing more.
proof fn trail_is_within_reach(branch: Branch, bridges: List<Size>) {
  require bridges.size <= branch.gaps.size and bridges.sum() <= branch.colony

  spec trail = shortest_trail(branch, bridges)
  claim is_within_reach(branch, bridges, branch.colony - bridges.sum(), trail.length)

  open = branch.open_stops(bridges)
  keeps_to_open_stops(branch, open, trail.stops)
  prove every stop in trail.stops { stop.recruits == 0 }
  route_is_within_reach(branch, bridges, open, trail.stops)
}

proof fn food_is_within_reach(branch: Branch, bridges: [Size], walkers: Int, length: Int) {
  require length > 0 and is_within_reach(branch, bridges, walkers, length)
  claim any plan: List<Size> {
    is_plan(branch, bridges, plan) and tally_of(branch, plan) >= days_food(walkers, length)
  }
}

// Two ratios of walkers to length that differ at all do so by at least one part in this many.
const ratio_parts = longest_trail * longest_trail

spec fn room_to_improve(walkers: Int, length: Int) -> Int {
  require length > 0
  claim if 0 <= walkers <= most_ants { result >= 0 }

  most_ants * ratio_parts - walkers * ratio_parts / length
}

proof fn improving_uses_up_room(walkers: Int, length: Int, others: Int, other_length: Int) {
  require walkers >= 0 and 0 < length <= longest_trail and 0 < other_length <= longest_trail
  require others * length > walkers * other_length
  claim room_to_improve(others, other_length) < room_to_improve(walkers, length)

  ratio = walkers * ratio_parts / length
  mul_monotonic(ratio * length, walkers * ratio_parts, other_length)
  prove (ratio + 1) * other_length * length <= others * ratio_parts * length
}
