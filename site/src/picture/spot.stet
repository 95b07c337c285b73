// Positions in the picture, which are in paces.
import vectors { Vec2, vec2 }
import ../rules/gap { Creep, Gap }
import ../rules/point { Point, pace }

pub type Spot = Vec2<F64>

pub fn spot(x: F64, y: F64) -> Spot { vec2(x, y) }

pub fn spot_of(point: Point) -> Spot { spot(F64(point.x), F64(point.y)) / F64(pace) }

// The spot that's this part of the way from a gap's left wall to its right.
pub fn across(gap: Gap, creep: Creep, part: F64) -> Spot {
  spot_of(gap.wall_at(:left, creep)).mix(spot_of(gap.wall_at(:right, creep)), part)
}

pub fn middle_of(gap: Gap, creep: Creep) -> Spot { across(gap, creep, 0.5) }

// A step of one pace, at an angle clockwise from the right.
pub fn toward(angle: F64) -> Spot { spot(angle.cos(), angle.sin()) }

// The spot that's this many paces along a line, or else the nearer end.
pub fn along(line: [Spot], paces: F64) -> Spot {
  var remaining = max(paces, 0.0)
  for next in 1..line.size {
    length = (line[next] - line[next - 1]).length()
    if remaining < length { return line[next - 1].mix(line[next], remaining / length) }
    remaining -= length
  }

  line[line.size - 1]
}

// What's left of a line after this many paces.
pub fn rest_of(line: [Spot], paces: F64) -> List<Spot> {
  passed = line.size.partition_point(corner => length_of(line[..corner + 1]) <= paces)
  [along(line, paces)] + line[passed..]
}

pub fn length_of(line: [Spot]) -> F64 {
  var length = 0.0
  for next in 1..line.size { length += (line[next] - line[next - 1]).length() }
  length
}
