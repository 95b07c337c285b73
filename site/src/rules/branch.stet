// A branch to forage along, and the places on it that are open to walkers.
import ./gap { Gap, ant_reach }
import ./point { Point }
import ./route { Stop, is_in_order }

// The gaps are in order from the nest to the food.
pub data Branch { colony: Size, nest: Point, gaps: List<Gap>, food: Point }

pub fn Branch.nest_stop(self) -> Stop { Stop { place: -1, entry: @nest, exit: @nest } }

pub fn Branch.food_stop(self) -> Stop { Stop { place: @gaps.size, entry: @food, exit: @food } }

pub fn Branch.tip_stop(self, place: Int) -> Stop {
  tip = @gaps[place].tip()
  Stop { place, entry: tip, exit: tip }
}

pub fn Branch.bridge_stop(self, place: Int, ants: Int) -> Stop? {
  span = try @gaps[place].span(ants)
  Stop { place, entry: span.left, exit: span.right }
}

// `bridges` has the number of ants in each finished bridge, from the first gap on.
pub fn Branch.open_stops(self, bridges: [Size]) -> List<Stop> {
  claim result.first() == @nest_stop() and result.last() == @food_stop() and is_in_order(result)

  // The way round every gap is open, and so is every finished bridge that reaches across.
  claim every place in 0..@gaps.size { result.has(@tip_stop(place)) }
  claim every place in 0..min(@gaps.size, bridges.size) {
    if @bridge_stop(place, bridges[place]) is some(bridge) { result.has(bridge) }
  }

  // Nothing else is.
  claim every stop in result { @is_landmark(bridges, stop) and is_safe(bridges, stop) }

  var stops: List<Stop> = [@nest_stop()]
  for place in 0..@gaps.size {
    invariant every stop in stops {
      stop.place < place and @is_landmark(bridges, stop) and is_safe(bridges, stop)
    }

    stops.push(@tip_stop(place))
    ants = bridges.get(place) else continue
    if @bridge_stop(place, ants) is some(bridge) { stops.push(bridge) }
  }

  stops.push(@food_stop())
  stops
}

spec fn Branch.is_landmark(self, bridges: [Size], stop: Stop) -> Bool {
  if not (0 <= stop.place < @gaps.size) { return stop == @nest_stop() or stop == @food_stop() }
  if stop == @tip_stop(stop.place) { return true }
  stop.place < bridges.size and @bridge_stop(stop.place, bridges[stop.place]) == stop
}

// A stop only leads over open air if a finished bridge is there, with enough ants to reach.
pub spec fn is_safe(bridges: [Size], stop: Stop) -> Bool {
  if stop.entry == stop.exit { return true }
  ants = bridges.get(stop.place) else return false
  stop.entry.y == stop.exit.y and stop.exit.x - stop.entry.x <= ants * ant_reach
}
