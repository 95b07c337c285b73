import ./point { pace }

// Its tip is at (300, -400), which is 500 paces from both the start and the end.
const gaps: List<Gap> = [Gap { edge: :bottom, x: 300, depth: 700, mouth_width: 280, flare: 0 }]

fn stop(place: Int, left: Int, right: Int, y: Int, recruits: Int = 0) -> Stop {
  entry = Point { x: left * pace, y: y * pace }
  Stop { place, entry, exit: Point { ..entry, x: right * pace }, recruits }
}

const start = stop(-1, 0, 0, 0)
const tip = stop(0, 300, 300, -400)
const bridge = stop(0, 240, 360, -100, recruits: 18)
const end = stop(1, 600, 600, 0)

test "with no bridge, the route goes round the tip" {
  expect cheapest(gaps, [start, tip, end], Prices {})
    == Route { stops: [start, tip, end], cost: 1000 * pace }
}

test "a bridge is taken when it's shorter" {
  expect cheapest(gaps, [start, tip, bridge, end], Prices {})
    == Route { stops: [start, bridge, end], cost: (260 + 120 + 260) * pace }
}

test "a bridge that's further out of the way than the tip is ignored" {
  far = stop(0, 240, 360, 450)
  expect cheapest(gaps, [start, tip, far, end], Prices {}).stops == [start, tip, end]
}

test "a line that clears the tip goes straight past it" {
  (high_start, high_end) = (stop(-1, 0, 0, -390), stop(1, 600, 600, -420))
  route = cheapest(gaps, [high_start, tip, bridge, high_end], Prices {})
  expect route.stops == [high_start, high_end]
}

test "a bridge that saves 360 paces is worth 18 recruits at 19 paces each, but not at 21" {
  stops = [start, tip, bridge, end]
  expect cheapest(gaps, stops, Prices { recruit: 19 * pace }).stops.has(bridge)
  expect cheapest(gaps, stops, Prices { recruit: 21 * pace }).stops.has(tip)
}
