// The rules measure in whole hundredths of an ant's pace, so that their sums are exact.
pub const pace = 100

// The longest branch is under 2,000 paces. Limits like this one keep every product within an Int.
const farthest = 10_000 * pace
pub type Coordinate = Int where -farthest <= it <= farthest

pub const longest_line = 3 * farthest

// A place on the branch. x runs from the nest toward the food, and y down from the center line.
pub data Point { x: Coordinate, y: Coordinate }

pub fn distance(from: Point, to: Point) -> Int {
  claim never panics
  claim (to.x - from.x).abs() <= result <= longest_line

  // It's the length of a straight line, rounded down.
  spec squared = (to.x - from.x) * (to.x - from.x) + (to.y - from.y) * (to.y - from.y)
  claim result * result <= squared < (result + 1) * (result + 1)

  (across, down) = (to.x - from.x, to.y - from.y)
  (across * across + down * down).isqrt()
}

// Rounds a length to the nearest pace.
pub fn in_paces(length: Int) -> Int { (length + pace / 2).floor_div(pace) }

expect distance(Point { x: 1, y: 2 }, Point { x: -2, y: 6 }) == 5
expect in_paces(149) == 1 and in_paces(150) == 2
