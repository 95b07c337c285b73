import ./point { in_paces, pace }
import ./samples { notched, zigzag }

test "until a bridge spans the gap, the trail goes round it" {
  for bridges in [List<Size>(), [0], [5]] {
    trail = shortest_trail(notched, bridges)
    expect trail.length == 1000 * pace and not trail.uses_bridge(0)
    expect trail.passage(notched, 0) == Passage { arrives: 500 * pace, leaves: 500 * pace }
  }

  expect shortest_trail(notched, [6]).uses_bridge(0)
}

test "32 ants make the trail straight, and more make it longer again" {
  straight = shortest_trail(notched, [32])
  expect straight.length == 600 * pace
  expect straight.passage(notched, 0) == Passage { arrives: 188 * pace, leaves: 412 * pace }

  // Each approach is 160 across and 100 down, and the bridge is 280 long.
  expect in_paces(shortest_trail(notched, [40]).length) == 657
}

test "the trail goes straight past a gap that's no longer in its way" {
  expect shortest_trail(zigzag, []).stops.map(stop => stop.place) == [-1, 0, 1, 2, 3]
  trail = shortest_trail(zigzag, [20, 0, 18])
  expect trail.stops.map(stop => stop.place) == [-1, 0, 2, 3]

  // The first bridge ends at x = 310, and the trail is level from there to x = 480.
  expect trail.passage(zigzag, 1).arrives == trail.passage(zigzag, 0).leaves + 170 * pace
}

test "a later bridge can draw the trail away from earlier ones" {
  trail = shortest_trail(zigzag, [20, 20, 18])
  expect [0, 1, 2].map(place => trail.uses_bridge(place)) == [false, true, false]
}
