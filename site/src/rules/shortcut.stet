// The bridges that are worth trying when ants have a worth beyond today's food, as in a migration.
import ./branch { Branch }
import ./forecast {
  cost_splits, has_all_possible, is_plan, is_possible, plan_for, plan_opens_route, possible_stops,
  priced, route_can_be_walked, trail_is_searched,
}
import ./route { Prices, Stop, cost_of, is_route, recruits_for }
import ./routes_by_recruits { shortest_by_recruits }
import ./trail { Length, length_is_limited, longest_trail, shortest_trail }

part proofs/shortcut

// A size for every bridge, the ants that they take in all, and how long the trail then is.
pub data Shortcut { bridges: List<Size>, ants: Size, length: Length }

// The shortcut's bridges take the ants that it says, and its length doesn't flatter them.
pub spec fn Shortcut.is_true_of(self, branch: Branch) -> Bool {
  @bridges.size == branch.gaps.size
    and @bridges.sum() == @ants
    and shortest_trail(branch, @bridges).length <= @length
}

// For any plan, one of these takes no more ants and gives a trail that's no longer.
pub spec fn are_unbeaten(choices: [Shortcut], branch: Branch) -> Bool {
  every plan: List<Size> {
    if is_plan(branch, [], plan) {
      has_match(choices, plan.sum(), shortest_trail(branch, plan).length)
    }
  }
}

pub spec fn has_match(choices: [Shortcut], ants: Int, length: Int) -> Bool {
  any choice in choices { choice.ants <= ants and choice.length <= length }
}

// The best bridges for each number of ants. Whatever an ant is worth, the best plan is among these.
pub fn shortcuts(branch: Branch) -> List<Shortcut> {
  claim every shortcut in result { shortcut.is_true_of(branch) }
  claim are_unbeaten(result, branch)

  stops = possible_stops(branch, [])
  routes = shortest_by_recruits(branch.gaps, stops)
  var found = List<Shortcut>()
  for ants, cell in routes {
    invariant every fewer in 0..ants {
      if routes[fewer] is some(route) { has_match(found, fewer, route.cost) }
    }

    route = cell else continue
    bridges = bridges_on(branch, route.stops)
    proof route_is_a_shortcut(branch, stops, route.stops, bridges)
    found.push(Shortcut { bridges, ants, length: route.cost })
  }

  prove every plan: List<Size> {
    if is_plan(branch, [], plan) {
      has_match(found, plan.sum(), shortest_trail(branch, plan).length)
    }
  } by {
    plan_is_searched(branch, stops, plan)
  }

  found
}

fn bridges_on(branch: Branch, route: [Stop]) -> List<Size> {
  claim result == plan_for(branch, [], route)

  var plan = branch.gaps.map(_ => Size(0))
  for stop in route {
    if 0 <= stop.place < plan.size { plan[stop.place] = stop.recruits }
  }

  plan
}
