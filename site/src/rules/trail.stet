// The trail that the walkers follow between the nest and the food.
import ./branch { Branch, is_safe }
import ./point { distance }
import ./route { Prices, Stop, cheapest, cost_of, is_route }

pub data Trail { stops: List<Stop>, length: Int }

// Whether `trail` joins the nest to the food by open stops, and nothing that does so is shorter.
pub spec fn is_shortest(trail: Trail, branch: Branch, bridges: [Size]) -> Bool {
  open = branch.open_stops(bridges)
  is_route(branch.gaps, open, trail.stops)
    and trail.stops.last() == branch.food_stop()
    and trail.length == cost_of(Prices {}, trail.stops)
    and every other: List<Stop> {
      if is_route(branch.gaps, open, other) and other.last() == branch.food_stop() {
        trail.length <= cost_of(Prices {}, other)
      }
    }
}

// No walker is ever led out over a gap with too few ants beneath it.
pub spec fn is_supported(trail: Trail, bridges: [Size]) -> Bool {
  every stop in trail.stops { is_safe(bridges, stop) }
}

pub fn shortest_trail(branch: Branch, bridges: [Size]) -> Trail {
  claim is_shortest(result, branch, bridges)
  claim is_supported(result, bridges)

  open = branch.open_stops(bridges)
  found = cheapest(branch.gaps, open, Prices {})
  proof keeps_to_open_stops(branch, open, found.stops)
  Trail { stops: found.stops, length: found.cost }
}

proof fn keeps_to_open_stops(branch: Branch, open: [Stop], taken: [Stop]) {
  require is_route(branch.gaps, open, taken)
  claim every i in 0..taken.size { open.has(taken[i]) }

  if taken.size > 1 { keeps_to_open_stops(branch, open, taken[..taken.size - 1]) }
}

pub fn Trail.round_trip(self) -> Int { 2 * @length }

pub fn Trail.uses_bridge(self, place: Int) -> Bool {
  @stops.any(stop => stop.place == place and stop.entry != stop.exit)
}

// How far a walker is from the nest as it comes to a gap, and as it leaves that gap behind.
pub data Passage { arrives: Int, leaves: Int }

pub fn Trail.passage(self, branch: Branch, place: Int) -> Passage {
  var walked = 0
  for next in 1..@stops.size {
    (from, stop) = (@stops[next - 1].exit, @stops[next])
    approach = distance(from, stop.entry)
    crossing = distance(stop.entry, stop.exit)
    if stop.place == place {
      return Passage { arrives: walked + approach, leaves: walked + approach + crossing }
    }

    // The trail goes straight past this gap, and so comes to it where it's abreast of the tip.
    if stop.place > place {
      abreast = walked + approach * (branch.gaps[place].tip().x - from.x) / (stop.entry.x - from.x)
      return Passage { arrives: abreast, leaves: abreast }
    }

    walked += approach + crossing
  }

  panic("the trail ends before gap {place}")
}
