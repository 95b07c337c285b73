// Where each walker is drawn. The rules only say how far along the trail it is.
import ../rules/branch { Branch }
import ../rules/column { Ant }
import ../rules/game { Game }
import ../rules/point { pace }
import ../rules/trail { Trail }
import ./bridges { way_out }
import ./motion { Motion, Reroute }
import ./pose { Pose, quirk }
import ./spot { Spot, along, length_of, spot, spot_of }

pub fn corners(trail: Trail) -> List<Spot> {
  trail.stops.flat_map(stop => [spot_of(stop.entry), spot_of(stop.exit)])
}

pub fn walker_poses(game: Game, motion: Motion) -> List<Pose> {
  as_drawn(game, motion, game.walkers)
}

// The ants that have just joined the bridge set off for it from where they're drawn.
pub fn send_to_bridge(game: Game, edit motion: Motion, joined: [Ant]) {
  for i, pose in as_drawn(game, motion, joined) {
    motion.enlist(game.bridges.size, pose, drawn_at(game.branch, game.trail, joined[i]))
  }
}

// The ant that has just been sent back sets off for the column from where it's drawn.
pub fn send_to_column(before: Game, game: Game, edit motion: Motion, ant: Ant) {
  way = way_out(game.branch, motion, game.trail) + [drawn_at(game.branch, game.trail, ant)]
  motion.note_send_back(before, way, ant)
}

// A reroute puts the column on its new trail at once, and the picture takes a moment to catch up.
fn as_drawn(game: Game, motion: Motion, ants: [Ant]) -> List<Pose> {
  var poses = poses_on(game.branch, game.trail, ants)
  reroutes = motion.recent_reroutes()
  for i, ant in ants {
    if catching_up(shifts(reroutes, game, ant, motion.now), game.branch) is some(at) {
      poses[i].at = at
    }
  }

  poses
}

// What one reroute asks of an ant. It runs by `way` to where it `landed` on the new trail, and then
// along that by the paces that it has `marched` since. A straight line could go over a gap.
data Shift { way: List<Spot>, progress: F64, trail: read Trail, landed: Ant, marched: F64 }

// One shift for each reroute, given the game that they led to and the ant's place in it.
fn shifts(reroutes: [Reroute], game: Game, ant: Ant, now: F64) -> List<Shift> {
  require reroutes.all(reroute => reroute.before.branch == game.branch)

  reroute = reroutes.last() else return []
  (before, earlier) = (reroute.before, reroutes[..reroutes.size - 1])
  (branch, former, trail) = (game.branch, before.trail, game.trail)
  if reroute.cause is :send_back(leaver) and leaver.ant.id == ant.id {
    return [shift_of(reroute, leaver.way, trail, leaver.ant, ant, now)]
  }

  if former == trail { return shifts(earlier, game, ant, now) }

  was = before.walkers.first_where(other => other.id == ant.id) else panic("it wasn't walking then")
  landed = was.rerouted(branch, former, trail)
  way = [drawn_at(branch, former, was)]
    + way_off_bridge(before, trail, was)
    + [drawn_at(branch, trail, landed)]

  shifts(earlier, before, was, now) + [shift_of(reroute, way, trail, landed, ant, now)]
}

fn shift_of(reroute: Reroute, way: [Spot], trail: Trail, landed: Ant, ant: Ant, now: F64) -> Shift {
  marched = F64((ant.position - landed.position).floor_mod(trail.round_trip())) / F64(pace)
  Shift { way, progress: reroute.progress(now), trail, landed, marched }
}

// Where an ant is, if it hasn't caught up. Its shifts join into one path, and a new reroute only
// adds to the end of that, so the ant carries on from where it was.
fn catching_up(path: [Shift], branch: Branch) -> Spot? {
  var run = path.sum(shift => length_of(shift.way) * shift.progress + shift.marched)
  for shift in path {
    if run < length_of(shift.way) { return along(shift.way, run) }
    run -= length_of(shift.way)
    if run < shift.marched {
      beyond = (run * F64(pace)).round().to_int_clamped(0)
      return drawn_at(branch, shift.trail, shift.landed.advanced(shift.trail, beyond))
    }

    run -= shift.marched
  }

  none
}

// If the ant is on a bridge that the new trail doesn't use, this has the nearer end of that.
fn way_off_bridge(before: Game, trail: Trail, ant: Ant) -> List<Spot> {
  walked = ant.distance_from_nest(before.trail)
  for place, ants in before.bridges {
    if trail.uses_bridge(place) or not before.trail.uses_bridge(place) { continue }
    passage = before.trail.passage(before.branch, place)
    (behind, ahead) = (walked - passage.arrives, passage.leaves - walked)
    if behind > 0 and ahead > 0 {
      span = before.branch.gaps[place].span(ants) else panic("the trail used it")
      return [spot_of(if behind < ahead { span.left } else { span.right })]
    }
  }

  []
}

fn drawn_at(branch: Branch, trail: Trail, ant: Ant) -> Spot {
  pose_on(branch, trail, corners(trail), ant).at
}

fn poses_on(branch: Branch, trail: Trail, ants: [Ant]) -> List<Pose> {
  line = corners(trail)
  ants.map(ant => pose_on(branch, trail, line, ant))
}

fn pose_on(branch: Branch, trail: Trail, line: [Spot], ant: Ant) -> Pose {
  walked = F64(ant.distance_from_nest(trail)) / F64(pace)
  is_homebound = ant.is_homebound(trail)

  // Looking a little ahead and behind makes it turn a corner smoothly.
  glance = if is_homebound { -12.0 } else { 12.0 }
  heading = (along(line, walked + glance) - along(line, walked - glance)).normalize_or_zero()

  // Ants keep to their right and weave about, but close ranks at a bridge or a tip.
  at = along(line, walked)
  weave = walked / 19.0 + F64(ant.id)
  lane = (4.0 + 17.0 * quirk(ant.id) + 2.0 * weave.sin()) * elbow_room(branch, trail, at)
  Pose {
    look: if is_homebound { :laden } else { :walking },
    at: at + heading.perpendicular() * lane,
    angle: heading.y.atan2(heading.x) + 0.12 * weave.cos(),
    gait: F64(ant.position) / F64(12 * pace) + quirk(ant.id),
  }
}

fn elbow_room(branch: Branch, trail: Trail, at: Spot) -> F64 {
  var room = 1.0
  for stop in trail.stops {
    (entry, exit) = (spot_of(stop.entry), spot_of(stop.exit))
    nearest = spot(at.x.clamp(entry.x, exit.x), entry.y)
    room = min(room, 0.25 + (at - nearest).length() / 130.0)
  }

  // They pass a tip in single file, so that nobody is drawn on the wrong side of it. The trail can
  // graze one that isn't among its stops.
  for gap in branch.gaps { room = min(room, (at - spot_of(gap.tip())).length() / 100.0) }

  room
}
