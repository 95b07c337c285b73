// Where each walker is drawn. The rules only say how far along the trail it is.
import ../rules/column { Ant }
import ../rules/game { Game }
import ../rules/point { pace }
import ../rules/trail { Trail }
import ./pose { Pose, quirk }
import ./spot { Spot, spot_of }

pub fn corners(trail: Trail) -> List<Spot> {
  trail.stops.flat_map(stop => [spot_of(stop.entry), spot_of(stop.exit)])
}

pub fn walker_poses(game: Game) -> List<Pose> {
  line = corners(game.trail)
  game.walkers.map(ant => pose_on(game.trail, line, ant))
}

fn pose_on(trail: Trail, line: [Spot], ant: Ant) -> Pose {
  walked = F64(ant.distance_from_nest(trail)) / F64(pace)
  is_homebound = ant.is_homebound(trail)

  // Looking a little ahead and behind makes it turn a corner smoothly.
  glance = if is_homebound { -12.0 } else { 12.0 }
  heading = (along(line, walked + glance) - along(line, walked - glance)).normalize_or_zero()

  // Ants keep to their right, and each weaves about in its own way.
  weave = walked / 19.0 + F64(ant.id)
  lane = 3.0 + 9.0 * quirk(ant.id) + 2.0 * weave.sin()
  Pose {
    look: if is_homebound { :laden } else { :walking },
    at: along(line, walked) + heading.perpendicular() * lane,
    angle: heading.y.atan2(heading.x) + 0.12 * weave.cos(),
    gait: F64(ant.position) / F64(12 * pace) + quirk(ant.id),
  }
}

// The spot that's this many paces along a line, or else the nearer end.
fn along(line: [Spot], paces: F64) -> Spot {
  var remaining = max(paces, 0.0)
  for next in 1..line.size {
    length = (line[next] - line[next - 1]).length()
    if remaining < length { return line[next - 1].mix(line[next], remaining / length) }
    remaining -= length
  }

  line[line.size - 1]
}
