// Where each bridge ant is drawn. Recruits run down the two walls in turn and latch on at the ends,
// so a bridge is two chains that hang from the walls until they're long enough to meet.
import math { pi }
import ../rules/branch { Branch }
import ../rules/gap { Gap, Wall, ant_reach, at_mouth, first_foothold }
import ../rules/point { Point, pace }
import ../rules/route { Prices, Stop, cheapest }
import ../rules/trail { Trail }
import ./motion { Motion, Recruit, eased }
import ./pose { Pose, quirk }
import ./spot { Spot, along, length_of, rest_of, spot, spot_of, toward }

const seconds_to_latch_on = 0.6

// `members` has a gap's recruits, in the order that they joined. `ants` counts those that have
// latched on, and a part of each one that's doing so or leaving.
data Chains { gap: Gap, members: List<Recruit>, ants: F64 }

pub fn bridge_poses(branch: Branch, motion: Motion) -> List<Pose> {
  var poses = List<Pose>()
  for place, gap in branch.gaps {
    chains = chains_of(gap, place, motion)
    for rank, member in chains.members { poses.push(chains.pose_of(member, rank, motion.now)) }
  }

  poses
}

// The shortest trail over the bridges as they're drawn, which is a moment behind the rules.
pub fn trail_as_drawn(branch: Branch, motion: Motion) -> Trail {
  var stops: List<Stop> = [branch.nest_stop()]
  for place, gap in branch.gaps {
    stops.push(branch.tip_stop(place))
    chains = chains_of(gap, place, motion)
    if chains.members.count(member => progress(member, motion.now) >= 1.0) >= gap.ants_to_span() {
      stops.push(Stop { place, entry: chains.end_at(:left), exit: chains.end_at(:right) })
    }
  }

  stops.push(branch.food_stop())
  found = cheapest(branch.gaps, stops, Prices {})
  Trail { stops: found.stops, length: found.cost }
}

// The way that the latest recruit takes out of its bridge, from where it's drawn until it's on this
// trail's bridge or else at the tip. If it hasn't latched on yet, it goes on to the bridge first.
pub fn way_out(branch: Branch, motion: Motion, trail: Trail) -> List<Spot> {
  recruit = motion.recruits.last() else panic("nobody is in a bridge")
  chains = chains_of(branch.gaps[recruit.place], recruit.place, motion)
  rank = chains.members.size - 1
  (wall, way_in) = (wall_of(rank), chains.way_in(recruit, rank, motion.now))
  to_wall =
    rest_of(way_in, length_of(way_in) * progress(recruit, motion.now)) + [chains.anchor(wall)]

  stop = trail.stops.first_where(other => other.place == recruit.place)
  if stop is some(bridge) and bridge.entry != bridge.exit {
    return to_wall + [spot_of(if wall == :left { bridge.entry } else { bridge.exit })]
  }

  to_wall + [chains.foothold(wall), spot_of(chains.gap.tip())]
}

fn chains_of(gap: Gap, place: Int, motion: Motion) -> Chains {
  members = motion.recruits.filter(recruit => recruit.place == place)
  var ants = members.sum(member => eased(progress(member, motion.now)))
  for leaver in motion.leavers().filter(leaver => leaver.recruit.place == place) {
    gone = eased((motion.now - leaver.left_at) / seconds_to_latch_on)
    ants += eased(progress(leaver.recruit, leaver.left_at)) * (1.0 - gone)
  }

  Chains { gap, members, ants }
}

fn wall_of(rank: Int) -> Wall {
  if rank % 2 == 0 { :left } else { :right }
}

fn progress(recruit: Recruit, now: F64) -> F64 { (now - recruit.joined_at) / seconds_to_latch_on }

fn Chains.pose_of(self, recruit: Recruit, rank: Int, now: F64) -> Pose {
  if progress(recruit, now) >= 1.0 { return @latched_pose(wall_of(rank), rank, now) }

  way = @way_in(recruit, rank, now)
  run = length_of(way) * progress(recruit, now)
  heading = along(way, run + 8.0) - along(way, run - 8.0)
  Pose { look: :bridging, at: along(way, run), angle: heading.y.atan2(heading.x), gait: run / 20.0 }
}

fn Chains.way_in(self, recruit: Recruit, rank: Int, now: F64) -> List<Spot> {
  wall = wall_of(rank)
  latched = @latched_pose(wall, rank, now)
  [recruit.from.at, recruit.turnoff, @foothold(wall), @anchor(wall), latched.at]
}

fn Chains.latched_pose(self, wall: Wall, rank: Int, now: F64) -> Pose {
  width = @anchor(:right).x - @anchor(:left).x
  spacing = min(F64(ant_reach) / F64(pace), width / max(@ants, 1.0))
  from_wall = max(@ants - F64(rank) - 1.0, 0.0) * spacing / 2.0

  slack = (F64(@gap.ants_to_span()) - @ants).clamp(0.0, 1.0)
  droop = slack * (1.35 + 0.15 * (3.0 * now).sin())
  angle = if wall == :left { droop } else { pi - droop }

  // They hang in three rows, which spread out if the bridge has more ants than it needs.
  row = (F64(rank / 2 % 3) - 0.3) * min(72.0 / spacing, 24.0)
  sag = (0.04 * width + (2.0 * now).sin()) * (pi * from_wall / width).sin()
  Pose {
    look: :bridging,
    at: @anchor(wall) + toward(angle) * from_wall + spot(0.0, row + sag),
    angle: angle + 0.6 * (quirk(rank) - 0.5),
    gait: quirk(rank) + 0.4 * now,
  }
}

fn Chains.foothold(self, wall: Wall) -> Spot { spot_of(@gap.wall_at(wall, first_foothold)) }

fn Chains.anchor(self, wall: Wall) -> Spot { spot_of(@end_at(wall)) }

fn Chains.end_at(self, wall: Wall) -> Point {
  whole = @ants.floor().to_int_clamped(0)
  (before, after) = (creep_of(@gap, whole), creep_of(@gap, whole + 1))
  creep = before + (after - before) * (@ants - F64(whole))
  @gap.wall_at(wall, creep.to_int_clamped(0, at_mouth))
}

fn creep_of(gap: Gap, ants: Int) -> F64 { F64(gap.span(ants)?.creep else first_foothold) }
