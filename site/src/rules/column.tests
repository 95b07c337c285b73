import ./point { in_paces }
import ./samples { notched }
import ./trail { shortest_trail }

const detour = shortest_trail(notched, [])
const shortcut = shortest_trail(notched, [32])

fn ant_at(paces: Int) -> Ant { Ant { id: 7, position: paces * pace } }

test "an ant turns round at the food, and again at the nest" {
  laden = ant_at(990).advanced(detour, 30 * pace)
  expect laden.is_homebound(detour) and laden.distance_from_nest(detour) == 980 * pace
  expect ant_at(1990).advanced(detour, 30 * pace) == ant_at(20)
}

test "whatever its stride, an ant reaches a gap twice in each round trip" (start: u8) {
  stride = each(1, 8, 125) * pace
  var ant = ant_at(start), arrivals = 0
  for _ in 0..detour.round_trip() / stride {
    if ant.reaches(detour, detour.passage(notched, 0), stride) { arrivals += 1 }
    ant = ant.advanced(detour, stride)
  }

  expect arrivals == 2
}

test "a new trail keeps an ant's heading, and its part of the way to the gap" {
  (before, after) = each((0, 0), (250, 94), (750, 506), (1000, 600), (1250, 694), (1750, 1106))
  expect ant_at(before).rerouted(notched, detour, shortcut) == ant_at(after)
}

test "a crowd spreads out evenly about its middle, even across the nest" {
  var ants: List<Ant> = [ant_at(1970), ant_at(1990), ant_at(10), ant_at(30)]
  for _ in 0..100 { ants = spread_out(ants, detour, 50 * pace) }
  expect ants.map(ant => in_paces(ant.position)) == [1250, 1750, 250, 750]
}
