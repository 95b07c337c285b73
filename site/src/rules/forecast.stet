// Works out how much food is still within reach, which is what tells whether a recruit pays off.
import ./branch { Branch, most_ants }
import ./harvest { crumb_weight, day_march, days_food, food_gathered }
import ./route { Prices, Stop, cheapest, cost_of, covers, is_in_order, is_route, recruits_for }
import ./trail { keeps_to_open_stops, length_is_limited, longest_trail, shortest_trail }

part proofs/forecast

pub const most_food = most_ants * day_march * crumb_weight

// A plan keeps the finished bridges, and has a size for each of the rest that the colony can
// afford.
pub spec fn is_plan(branch: Branch, bridges: [Size], plan: [Size]) -> Bool {
  bridges.size <= plan.size == branch.gaps.size
    and plan[..bridges.size] == bridges
    and plan.sum() <= branch.colony
}

// What a game that follows the plan has gathered by dusk.
pub spec fn tally_of(branch: Branch, plan: List<Size>) -> Int {
  claim if plan.sum() <= branch.colony { 0 <= result <= most_food }

  days_food(branch.colony - plan.sum(), shortest_trail(branch, plan).length)
}

// Some plan gathers this much food, and none gathers more.
pub spec fn is_best(branch: Branch, bridges: [Size], food: Int) -> Bool {
  claim if result { 0 <= food <= most_food }

  (any plan: List<Size> {
    is_plan(branch, bridges, plan) and tally_of(branch, plan) == food
  })
    and every plan: List<Size> {
      if is_plan(branch, bridges, plan) { tally_of(branch, plan) <= food }
    }
}

// The final tally if the first gaps have these bridges, and the rest are bridged perfectly.
//
// Food is a ratio of walkers to length, which a search for a cheapest route can't weigh directly.
// So this prices a recruit at what a walker is worth in the best plan so far, finds the cheapest
// route at that price, and repeats until the plan stops improving. That's Dinkelbach's method.
pub fn best_food(branch: Branch, bridges: [Size]) -> Int {
  require bridges.size <= branch.gaps.size and bridges.sum() <= branch.colony

  claim never panics
  claim terminates
  claim is_best(branch, bridges, result)

  stops = possible_stops(branch, bridges)
  free_ants = branch.colony - bridges.sum()
  var walkers = free_ants, length = shortest_trail(branch, bridges).length
  proof trail_is_within_reach(branch, bridges)
  while walkers > 0 {
    invariant 0 <= walkers <= free_ants and (walkers > 0 or free_ants == 0)
    invariant is_within_reach(branch, bridges, walkers, length)
    decreases room_to_improve(walkers, length)

    prices = Prices { length: walkers, recruit: length }
    found = cheapest(branch.gaps, stops, prices)
    proof length_is_limited(branch, stops, found.stops)
    proof cost_splits(prices, found.stops)
    recruits = found.stops.sum(stop => Int(stop.recruits))
    shorter = (found.cost - length * recruits) / walkers
    prove shorter == cost_of(Prices {}, found.stops)
    if (free_ants - recruits) * length <= walkers * shorter {
      prove free_ants * length <= found.cost
      prove every plan: List<Size> {
        if is_plan(branch, bridges, plan) { tally_of(branch, plan) <= days_food(walkers, length) }
      } by {
        plan_is_no_better(branch, bridges, stops, prices, plan)
      }

      break
    }

    proof route_is_within_reach(branch, bridges, stops, found.stops)
    proof improving_uses_up_room(walkers, length, free_ants - recruits, shorter)
    (walkers, length) = (free_ants - recruits, shorter)
  }

  proof food_is_within_reach(branch, bridges, walkers, length)
  food_gathered(walkers, length)
}

// The same, once the next gap has a bridge of this many ants.
pub fn best_food_with(branch: Branch, bridges: [Size], ants: Size) -> Int {
  require bridges.size < branch.gaps.size and bridges.sum() + ants <= branch.colony
  claim never panics
  claim is_best(branch, bridges + [ants], result)

  best_food(branch, copy bridges + [ants])
}

// The stops that are open now, and a bridge of each size at every gap that's still to come.
pub fn possible_stops(branch: Branch, bridges: [Size]) -> List<Stop> {
  claim never panics
  claim result.size > 0 and is_in_order(result) and covers(branch.gaps, result)
  claim result.first() == branch.nest_stop() and result.last() == branch.food_stop()
  claim every stop in result { is_possible(branch, bridges, stop) }
  claim has_all_possible(branch, bridges, result)

  var ahead = branch.open_stops(bridges)
  for place in bridges.size..branch.gaps.size {
    invariant covers(branch.gaps, ahead) and ahead.has(branch.food_stop())
    invariant every stop in ahead { is_possible(branch, bridges, stop) }
    invariant every stop: Stop {
      if branch.is_landmark(bridges, stop)
          or (is_possible(branch, bridges, stop) and stop.place < place) {
        ahead.has(stop)
      }
    }

    ahead.append(possible_bridges(branch, place))
  }

  sorted = ahead.filter(stop => stop.place >= 0).sorted_by(stop => stop.place)
  prove every stop in sorted { ahead.has(stop) and stop.place >= 0 }
  prove every stop in ahead { stop.place < 0 or sorted.has(stop) }
  prove sorted.last() == branch.food_stop()
  [branch.nest_stop()] + sorted
}

fn possible_bridges(branch: Branch, place: Int) -> List<Stop> {
  require 0 <= place < branch.gaps.size
  claim never panics
  claim every stop in result { stop.place == place and is_new_bridge(branch, stop) }
  claim every stop: Stop {
    if stop.place == place and is_new_bridge(branch, stop) { result.has(stop) }
  }

  gap = branch.gaps[place]
  var found = List<Stop>()
  for ants in gap.ants_to_span()..gap.ants_to_reach_mouth() + 1 {
    invariant every stop: Stop {
      if stop.place == place and is_new_bridge(branch, stop) and stop.recruits < ants {
        found.has(stop)
      }
    }

    bridge = branch.bridge_stop(place, ants) else panic("{ants} ants should span gap {place}")
    found.push(Stop { ..bridge, recruits: ants })
  }

  found
}
