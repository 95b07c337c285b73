// The rules measure in whole hundredths of an ant's pace, so that their sums are exact.
pub const pace = 100

// A place on the branch. x runs from the nest toward the food, and y down from the center line.
pub data Point { x: Int, y: Int }

pub fn distance(from: Point, to: Point) -> Int {
  claim result >= 0

  (across, down) = (to.x - from.x, to.y - from.y)
  (across * across + down * down).isqrt()
}

// Rounds a length to the nearest pace.
pub fn in_paces(length: Int) -> Int { (length + pace / 2).floor_div(pace) }

expect distance(Point { x: 1, y: 2 }, Point { x: -2, y: 6 }) == 5
expect in_paces(149) == 1 and in_paces(150) == 2
