// The trail that the walkers follow between the nest and the food.
import ./branch { Branch, is_safe }
import ./point { distance, longest_line }
import ./route { Prices, Stop, cheapest, cost_of, is_route, most_gaps }

pub const longest_trail = (most_gaps + 1) * 2 * longest_line
pub type Length = Int where 1 <= it <= longest_trail

pub data Trail { stops: List<Stop>, length: Length }

// Whether `trail` joins the nest to the food by open stops, and nothing that does so is shorter.
pub spec fn is_shortest(trail: Trail, branch: Branch, bridges: [Size]) -> Bool {
  open = branch.open_stops(bridges)
  is_route(branch.gaps, open, trail.stops)
    and trail.stops.last() == branch.food_stop()
    and trail.length == cost_of(Prices {}, trail.stops)
    and every other: List<Stop> {
      if is_route(branch.gaps, open, other) and other.last() == branch.food_stop() {
        trail.length <= cost_of(Prices {}, other)
      }
    }
}

// No walker is ever led out over a gap with too few ants beneath it.
pub spec fn is_supported(trail: Trail, bridges: [Size]) -> Bool {
  every stop in trail.stops { is_safe(bridges, stop) }
}

// Whether `trail` goes past each gap in turn, and is as long as it says.
pub spec fn runs_along(trail: Trail, branch: Branch) -> Bool {
  trail.stops.first() == branch.nest_stop()
    and trail.stops.last() == branch.food_stop()
    and trail.length == cost_of(Prices {}, trail.stops)
    and every stop in trail.stops { branch.has_room_for(stop) }
}

pub fn shortest_trail(branch: Branch, bridges: [Size]) -> Trail {
  claim never panics
  claim runs_along(result, branch)
  claim is_shortest(result, branch, bridges)
  claim is_supported(result, bridges)

  open = branch.open_stops(bridges)
  found = cheapest(branch.gaps, open, Prices {})
  proof keeps_to_open_stops(branch, open, found.stops)
  proof length_is_limited(branch, open, found.stops)
  Trail { stops: found.stops, length: found.cost }
}

pub proof fn keeps_to_open_stops(branch: Branch, open: [Stop], taken: [Stop]) {
  require is_route(branch.gaps, open, taken)
  claim every i in 0..taken.size { open.has(taken[i]) }

  if taken.size > 1 { keeps_to_open_stops(branch, open, taken[..taken.size - 1]) }
}

// A route is at least as long as the ground that it gains, and takes at most one step for each gap.
pub proof fn length_is_limited(branch: Branch, stops: [Stop], route: [Stop]) {
  require is_route(branch.gaps, stops, route) and stops.first() == branch.nest_stop()

  spec end = route[route.size - 1]
  claim route[0] == branch.nest_stop()
  claim end.exit.x - branch.nest.x <= cost_of(Prices {}, route)
  claim cost_of(Prices {}, route) <= (end.place + 1) * 2 * longest_line

  if route.size > 1 { length_is_limited(branch, stops, route[..route.size - 1]) }
}

proof fn part_is_no_longer(route: [Stop], size: Int) {
  require 0 <= size <= route.size
  claim cost_of(Prices {}, route[..size]) <= cost_of(Prices {}, route)

  if size < route.size { part_is_no_longer(route[..route.size - 1], size) }
}

pub fn Trail.round_trip(self) -> Int { 2 * @length }

pub fn Trail.uses_bridge(self, place: Int) -> Bool {
  @stops.any(stop => stop.place == place and stop.entry != stop.exit)
}

// How far a walker is from the nest as it comes to a gap, and as it leaves that gap behind.
pub data Passage { arrives: Int, leaves: Int }

pub fn Trail.passage(self, branch: Branch, place: Int) -> Passage {
  proved require runs_along(self, branch) and 0 <= place < branch.gaps.size
  claim never panics
  claim 0 <= result.arrives <= result.leaves <= @length

  // If the trail bends at the gap, the passage is that tip or that bridge.
  claim if @stops.find_where(stop => stop.place >= place) is some(i) and @stops[i].place == place {
    result.leaves == cost_of(Prices {}, @stops[..i + 1])
      and result.leaves - result.arrives == distance(@stops[i].entry, @stops[i].exit)
  }

  var walked = 0
  for next in 1..@stops.size {
    invariant walked == cost_of(Prices {}, @stops[..next]) and @stops[next - 1].place < place

    proof part_is_no_longer(@stops, next + 1)
    (from, stop) = (@stops[next - 1].exit, @stops[next])
    approach = distance(from, stop.entry)
    crossing = distance(stop.entry, stop.exit)
    if stop.place == place {
      return Passage { arrives: walked + approach, leaves: walked + approach + crossing }
    }

    // The trail goes straight past this gap, and so comes to it where it's abreast of the tip.
    if stop.place > place {
      abreast = walked + approach * (branch.gaps[place].tip().x - from.x) / (stop.entry.x - from.x)
      return Passage { arrives: abreast, leaves: abreast }
    }

    walked += approach + crossing
  }

  panic("the trail ends before gap {place}")
}
