// Whether an ant that's drawn at some spot has anything to stand on. This has its own geometry, and
// shares only the shape of a gap with the picture.
import ../rules/game { Game }
import ../rules/gap { Gap, at_mouth, first_foothold }
import ./spot { Spot, spot_of }

// Ants walk beside the trail, so they cut the corner at a tip by up to this many paces. The nearest
// that any bridge comes to its tip is 52.
pub const corner_cut = 30.0

// How far an ant's middle may be from the line of the bridge that it's on.
pub const leg_reach = 13.0

// A gap is drawn 6 paces narrower on each side than the rules have it.
const drawn_ledge = 6.0

// Where a spot is in a gap, in paces. On the wood, one of these is negative.
pub data InGap { from_tip: F64, from_left: F64, from_right: F64 }

pub fn in_gap(gap: Gap, at: Spot) -> InGap {
  from_tip = (at.y - spot_of(gap.tip()).y) * F64(gap.edge.outward)
  creep = (F64(at_mouth) * from_tip / F64(gap.depth)).to_int_clamped(0, at_mouth)
  (left, right) = (spot_of(gap.wall_at(:left, creep)), spot_of(gap.wall_at(:right, creep)))
  InGap { from_tip, from_left: at.x - left.x, from_right: right.x - at.x }
}

pub fn InGap.is_on_left(self) -> Bool { @from_left < @from_right }

fn is_over(gap: Gap, at: Spot) -> Bool {
  over = in_gap(gap, at)
  min(over.from_left, over.from_right) >= drawn_ledge
}

// Whether a spot is level with a gap's bridge, and that is finished and spans it.
fn is_level_with_bridge(game: Game, place: Int, at: Spot) -> Bool {
  ants = game.bridges.get(place) else return false
  game.branch.gaps[place].span(ants) is some(span) and at.y.is_near(spot_of(span.left).y, leg_reach)
}

// Whether a spot is level with the way round a gap, or with its bridge.
pub fn is_a_crossing(game: Game, place: Int, at: Spot) -> Bool {
  in_gap(game.branch.gaps[place], at).from_tip < corner_cut or is_level_with_bridge(game, place, at)
}

// Whether a spot is on the wood, or on a finished bridge that spans its gap.
pub fn has_footing(game: Game, at: Spot) -> Bool {
  for place, gap in game.branch.gaps {
    if is_over(gap, at) and not is_level_with_bridge(game, place, at) { return false }
  }

  true
}

// The same, but the last bridge may be anywhere between where it was finished and where it is now.
pub fn has_footing_in_retreat(game: Game, at: Spot) -> Bool {
  place = game.bridges.size - 1
  gap = game.branch.gaps[place]
  if not is_over(gap, at) { return has_footing(game, at) }
  (from, to) = (line_of(gap, game.finished_with[place]), line_of(gap, game.bridges[place]))
  min(from, to) - leg_reach <= at.y <= max(from, to) + leg_reach
}

// The y of a bridge, which hangs from the first foothold if it's too short.
fn line_of(gap: Gap, ants: Size) -> F64 {
  spot_of(gap.wall_at(:left, gap.span(ants)?.creep else first_foothold)).y
}
