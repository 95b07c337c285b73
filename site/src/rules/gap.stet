// The shape of a gap, and where a bridge of a given size sits in it.
import ./point { Point, pace }

// From the branch's center line to either edge, in paces.
pub const half_thickness = 300

// How much each ant adds to a bridge's length. They overlap, so it's less than a body.
pub const ant_reach = 7 * pace

// A place along a gap's walls, from 0 at its tip to `at_mouth`.
pub const at_mouth = 10_000
pub type Creep = Int where 0 <= it <= at_mouth

// Nearer to the tip than this, the wood is too splintered to hold a bridge.
pub const first_foothold: Creep = 1_500

// The edge of the branch that a gap opens onto. `outward` is the sign of y there.
pub table Edge | outward: Int {
  top          | -1
  bottom       | 1
}

pub type Wall = left | right

// A wedge that has split out of the branch. Its sizes are in paces.
pub data Gap {
  edge: Edge,
  x: Offset,
  depth: Extent,
  mouth_width: Extent,
  // At 0 the walls are straight, and at 100 they curve out like a trumpet's.
  flare: Flare,
  // How far the middle of the mouth is to the right of the tip.
  lean: Offset = 0,
}

pub type Offset = Int where -4_000 <= it <= 4_000
pub type Extent = Int where 1 <= it <= 1_000
pub type Flare = Int where 0 <= it <= 100

// A bridge that reaches from wall to wall.
pub data Span { creep: Creep, left: Point, right: Point }

pub fn Gap.tip(self) -> Point {
  Point { x: @x * pace, y: @edge.outward * (half_thickness - @depth) * pace }
}

pub fn Gap.width_at(self, creep: Creep) -> Int {
  claim never panics
  claim 0 <= result <= @mouth_width * pace
  claim if creep == at_mouth { result == @mouth_width * pace }

  opening = (100 - @flare) * at_mouth + @flare * creep
  @mouth_width * pace * creep * opening / (100 * at_mouth * at_mouth)
}

// No part of either wall is further than this to one side of the tip.
pub fn Gap.sprawl(self) -> Int { @lean.abs() * pace + @mouth_width * pace / 2 }

pub fn Gap.wall_at(self, wall: Wall, creep: Creep) -> Point {
  claim never panics
  claim (result.x - @tip().x).abs() <= @sprawl()

  tip = @tip()
  left = tip.x + @lean * pace * creep / at_mouth - @width_at(creep) / 2
  Point {
    x: if wall == :left { left } else { left + @width_at(creep) },
    y: tip.y + @edge.outward * @depth * pace * creep / at_mouth,
  }
}

pub fn Gap.ants_to_span(self) -> Int { @width_at(first_foothold).ceil_div(ant_reach) }

// A bridge with more ants than this only grows thicker.
pub fn Gap.ants_to_reach_mouth(self) -> Int { @width_at(at_mouth).ceil_div(ant_reach) }

// Returns where a bridge of this many ants sits, or none if they can't reach across.
pub fn Gap.span(self, ants: Size) -> Span? {
  claim never panics
  claim (result is none) == (ants < @ants_to_span())

  // Both ends rest on wood, and the ants between them are never stretched past their reach.
  claim if result is some(span) {
    span.left == @wall_at(:left, span.creep)
      and span.right == @wall_at(:right, span.creep)
      and span.left.y == span.right.y
      and span.right.x - span.left.x <= ants * ant_reach
  }

  // No gap is bridged for nothing.
  claim if result is some(span) { ants > 0 and span.left.x < span.right.x }

  // The bridge has crept toward the mouth until it can't take another step.
  claim if result is some(span) {
    span.creep == at_mouth or @width_at(span.creep + 1) > ants * ant_reach
  }

  reach = min(ants, @ants_to_reach_mouth()) * ant_reach
  if @width_at(first_foothold) > reach { return none }
  room = at_mouth - first_foothold
  steps = room.partition_point(step => @width_at(first_foothold + step + 1) <= reach)
  creep = first_foothold + steps
  Span { creep, left: @wall_at(:left, creep), right: @wall_at(:right, creep) }
}
