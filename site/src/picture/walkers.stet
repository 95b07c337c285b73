// Where each walker is drawn. The rules only say how far along the trail it is.
import ../rules/branch { Branch }
import ../rules/column { Ant }
import ../rules/game { Game }
import ../rules/point { pace }
import ../rules/trail { Trail, shortest_trail }
import ./motion { Motion }
import ./pose { Pose, quirk }
import ./spot { Spot, along, spot, spot_of }

pub fn corners(trail: Trail) -> List<Spot> {
  trail.stops.flat_map(stop => [spot_of(stop.entry), spot_of(stop.exit)])
}

// Just after a release, the column slides across from its old trail like a string pulled taut.
pub fn walker_poses(game: Game, motion: Motion) -> List<Pose> {
  var poses = poses_on(game.branch, game.trail, game.walkers)
  progress = motion.rerouting() else return poses
  former = shortest_trail(game.branch, game.bridges[..game.bridges.size - 1])
  as_before = game.walkers.map(ant => ant.rerouted(game.branch, game.trail, former))
  before = poses_on(game.branch, former, as_before)
  for i, pose in before { poses[i].at = pose.at.mix(poses[i].at, progress) }
  poses
}

pub fn poses_on(branch: Branch, trail: Trail, ants: [Ant]) -> List<Pose> {
  line = corners(trail)
  ants.map(ant => pose_on(branch, trail, line, ant))
}

fn pose_on(branch: Branch, trail: Trail, line: [Spot], ant: Ant) -> Pose {
  walked = F64(ant.distance_from_nest(trail)) / F64(pace)
  is_homebound = ant.is_homebound(trail)

  // Looking a little ahead and behind makes it turn a corner smoothly.
  glance = if is_homebound { -12.0 } else { 12.0 }
  heading = (along(line, walked + glance) - along(line, walked - glance)).normalize_or_zero()

  // Ants keep to their right and weave about, but close ranks at a bridge or a tip.
  at = along(line, walked)
  weave = walked / 19.0 + F64(ant.id)
  lane = (4.0 + 17.0 * quirk(ant.id) + 2.0 * weave.sin()) * elbow_room(branch, trail, at)
  Pose {
    look: if is_homebound { :laden } else { :walking },
    at: at + heading.perpendicular() * lane,
    angle: heading.y.atan2(heading.x) + 0.12 * weave.cos(),
    gait: F64(ant.position) / F64(12 * pace) + quirk(ant.id),
  }
}

fn elbow_room(branch: Branch, trail: Trail, at: Spot) -> F64 {
  var room = 1.0
  for stop in trail.stops {
    (entry, exit) = (spot_of(stop.entry), spot_of(stop.exit))
    nearest = spot(at.x.clamp(entry.x, exit.x), entry.y)
    room = min(room, 0.4 + (at - nearest).length() / 130.0)
  }

  // The trail can graze a tip that isn't one of its stops.
  for gap in branch.gaps {
    room = min(room, 0.25 + (at - spot_of(gap.tip())).length() / 130.0)
  }

  room
}
