// A branch to forage along, and the places on it that are open to walkers.
import ./gap { Gap, ant_reach }
import ./point { Point }
import ./route { Stop, covers, has_stop_at, is_in_order, most_gaps }

// This only keeps products within an Int. No colony comes near it, even at the end of a migration.
pub const most_ants = 10_000
pub type Colony = Int where 0 <= it <= most_ants

pub data Branch { colony: Colony, nest: Point, gaps: List<Gap>, food: Point }
  where gaps.size <= most_gaps
    and are_apart(gaps)
    and nest.x < food.x
    and gaps.all(gap => nest.x < gap.tip().x < food.x)

// The gaps go from left to right, and none spreads as far as another's tip.
pub fn are_apart(gaps: [Gap]) -> Bool {
  claim never panics
  claim result == every later in 0..gaps.size {
    every earlier in 0..later { is_before(gaps[earlier], gaps[later]) }
  }

  for place, gap in gaps {
    if not gaps[..place].all(earlier => is_before(earlier, gap)) { return false }
  }

  true
}

fn is_before(left: Gap, right: Gap) -> Bool {
  right.tip().x - left.tip().x > max(left.sprawl(), right.sprawl())
}

pub fn Branch.nest_stop(self) -> Stop { Stop { place: -1, entry: @nest, exit: @nest } }

pub fn Branch.food_stop(self) -> Stop { Stop { place: @gaps.size, entry: @food, exit: @food } }

pub fn Branch.tip_stop(self, place: Int) -> Stop {
  require 0 <= place < @gaps.size
  claim never panics

  tip = @gaps[place].tip()
  Stop { place, entry: tip, exit: tip }
}

pub fn Branch.bridge_stop(self, place: Int, ants: Size) -> Stop? {
  require 0 <= place < @gaps.size
  claim never panics

  span = try @gaps[place].span(ants)
  Stop { place, entry: span.left, exit: span.right }
}

// `bridges` has the number of ants in each finished bridge, from the first gap on.
pub fn Branch.open_stops(self, bridges: [Size]) -> List<Stop> {
  claim never panics
  claim result.first() == @nest_stop() and result.last() == @food_stop() and is_in_order(result)
  claim covers(@gaps, result) and result.size <= 2 * @gaps.size + 2

  // The way round every gap is open, and so is every finished bridge that reaches across.
  claim every place in 0..@gaps.size { result.has(@tip_stop(place)) }
  claim every place in 0..min(@gaps.size, bridges.size) {
    if @bridge_stop(place, bridges[place]) is some(bridge) { result.has(bridge) }
  }

  // Nothing else is.
  claim every stop in result { @is_landmark(bridges, stop) and is_safe(bridges, stop) }

  var stops: List<Stop> = [@nest_stop()]
  for place in 0..@gaps.size {
    invariant every stop in stops {
      stop.place < place and @is_landmark(bridges, stop) and is_safe(bridges, stop)
    }

    stops.push(@tip_stop(place))
    ants = bridges.get(place) else continue
    if @bridge_stop(place, ants) is some(bridge) { stops.push(bridge) }
  }

  stops.push(@food_stop())
  stops
}

pub spec fn Branch.is_landmark(self, bridges: [Size], stop: Stop) -> Bool {
  claim if result { @has_room_for(stop) }

  if not (0 <= stop.place < @gaps.size) { return stop == @nest_stop() or stop == @food_stop() }
  if stop == @tip_stop(stop.place) { return true }
  stop.place < bridges.size and @bridge_stop(stop.place, bridges[stop.place]) == stop
}

// The stop is to the right of the earlier gaps' tips, and to the left of the later ones'.
pub spec fn Branch.has_room_for(self, stop: Stop) -> Bool {
  every place, gap in @gaps {
    (place >= stop.place or gap.tip().x < stop.entry.x)
      and (place <= stop.place or stop.exit.x < gap.tip().x)
  }
}

// A stop only leads over open air if a finished bridge is there, with enough ants to reach.
pub spec fn is_safe(bridges: [Size], stop: Stop) -> Bool {
  if stop.entry == stop.exit { return true }
  ants = bridges.get(stop.place) else return false
  stop.entry.y == stop.exit.y and stop.exit.x - stop.entry.x <= ants * ant_reach
}
