// Why each route that's found is a shortcut, and no plan beats them all.
part of shortcut

proof fn route_is_a_shortcut(branch: Branch, stops: [Stop], route: [Stop], plan: List<Size>) {
  require stops.first() == branch.nest_stop() and plan == plan_for(branch, [], route)
  require every stop in stops { is_possible(branch, [], stop) }
  require is_route(branch.gaps, stops, route) and route.last() == branch.food_stop()
  claim plan.sum() == recruits_for(route)
  claim shortest_trail(branch, plan).length <= cost_of(Prices {}, route) <= longest_trail

  length_is_limited(branch, stops, route)
  plan_opens_route(branch, [], stops, route)
  route_can_be_walked(branch, stops, plan, route)
}

// The search has weighed a route that's as short as this plan's trail, and takes no more ants.
proof fn plan_is_searched(branch: Branch, stops: [Stop], plan: List<Size>) {
  require has_all_possible(branch, [], stops) and stops.first() == branch.nest_stop()
  require is_plan(branch, [], plan)

  spec trail = shortest_trail(branch, plan)
  spec route = trail.stops.map(stop => priced(branch, [], plan, stop))
  claim is_route(branch.gaps, stops, route) and route.last() == branch.food_stop()
  claim cost_of(Prices {}, route) <= trail.length and recruits_for(route) <= plan.sum()

  trail_is_searched(branch, [], stops, Prices {}, plan, trail.stops)
  trail_is_searched(branch, [], stops, Prices { length: 0, recruit: 1 }, plan, trail.stops)
  cost_splits(Prices { length: 0, recruit: 1 }, route)
}
