// Works out how much food is still within reach, which is what tells whether a recruit pays off.
import ./branch { Branch }
import ./harvest { food_gathered }
import ./route { Prices, Stop, cheapest, covers, is_in_order }
import ./trail { shortest_trail }

// The final tally if the first gaps have these bridges, and the rest are bridged perfectly.
//
// Food is a ratio of walkers to length, which a search for a cheapest route can't weigh directly.
// So this prices a recruit at what a walker is worth in the best plan so far, finds the cheapest
// route at that price, and repeats until the plan stops improving. That's Dinkelbach's method.
pub fn best_food(branch: Branch, bridges: [Size]) -> Int {
  stops = possible_stops(branch, bridges)
  free_ants = branch.colony - bridges.sum()
  var walkers = free_ants, length = shortest_trail(branch, bridges).length
  while walkers > 0 {
    found = cheapest(branch.gaps, stops, Prices { length: walkers, recruit: length })
    recruits = found.stops.sum(stop => stop.recruits)
    shorter = (found.cost - length * recruits) / walkers
    if (free_ants - recruits) * length <= walkers * shorter { break }
    (walkers, length) = (free_ants - recruits, shorter)
  }

  food_gathered(walkers, length)
}

// The same, once the next gap has a bridge of this many ants.
pub fn best_food_with(branch: Branch, bridges: [Size], ants: Size) -> Int {
  best_food(branch, copy bridges + [ants])
}

// The stops that are open now, and a bridge of each size at every gap that's still to come.
fn possible_stops(branch: Branch, bridges: [Size]) -> List<Stop> {
  claim result.size > 0 and is_in_order(result) and covers(branch.gaps, result)

  var ahead = branch.open_stops(bridges)
  for place in bridges.size..branch.gaps.size {
    gap = branch.gaps[place]
    for ants in gap.ants_to_span()..=gap.ants_to_reach_mouth() {
      bridge = branch.bridge_stop(place, ants) else panic("{ants} ants should span gap {place}")
      ahead.push(Stop { ..bridge, recruits: ants })
    }
  }

  [branch.nest_stop()] + ahead.filter(stop => stop.place >= 0).sorted_by(stop => stop.place)
}
