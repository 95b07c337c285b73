// Where each bridge ant is drawn. Recruits run down the two walls in turn and latch on at the ends,
// so a bridge is two chains that hang from the walls until they're long enough to meet.
import math { pi }
import ../rules/branch { Branch }
import ../rules/gap { Gap, Wall, ant_reach, at_mouth, first_foothold }
import ../rules/point { Point, pace }
import ../rules/route { Prices, Stop, cheapest }
import ../rules/trail { Trail }
import ./motion { Motion, Recruit, eased }
import ./pose { Pose, quirk }
import ./spot { Spot, along, length_of, spot, spot_of, toward }

const seconds_to_latch_on = 0.6

// `ants` counts those that have latched on, and a part of each one that's doing so.
data Chains { gap: Gap, ants: F64 }

pub fn bridge_poses(branch: Branch, motion: Motion) -> List<Pose> {
  var poses = List<Pose>()
  for place, gap in branch.gaps {
    members = motion.recruits.filter(recruit => recruit.place == place)
    chains = chains_of(gap, members, motion.now)
    for rank, member in members { poses.push(chains.pose_of(member, rank, motion.now)) }
  }

  poses
}

// The shortest trail over the bridges as they're drawn, which is a moment behind the rules.
pub fn trail_as_drawn(branch: Branch, motion: Motion) -> Trail {
  var stops: List<Stop> = [branch.nest_stop()]
  for place, gap in branch.gaps {
    stops.push(branch.tip_stop(place))
    members = motion.recruits.filter(recruit => recruit.place == place)
    if members.count(member => progress(member, motion.now) >= 1.0) >= gap.ants_to_span() {
      chains = chains_of(gap, members, motion.now)
      stops.push(Stop { place, entry: chains.end_at(:left), exit: chains.end_at(:right) })
    }
  }

  stops.push(branch.food_stop())
  found = cheapest(branch.gaps, stops, Prices {})
  Trail { stops: found.stops, length: found.cost }
}

fn chains_of(gap: Gap, members: [Recruit], now: F64) -> Chains {
  Chains { gap, ants: members.sum(member => eased(progress(member, now))) }
}

fn progress(recruit: Recruit, now: F64) -> F64 { (now - recruit.joined_at) / seconds_to_latch_on }

fn Chains.pose_of(self, recruit: Recruit, rank: Int, now: F64) -> Pose {
  wall = if rank % 2 == 0 { Wall.left } else { Wall.right }
  latched = @latched_pose(wall, rank, now)
  if progress(recruit, now) >= 1.0 { return latched }

  foothold = spot_of(@gap.wall_at(wall, first_foothold))
  way = [recruit.from.at, recruit.turnoff, foothold, @anchor(wall), latched.at]
  run = length_of(way) * progress(recruit, now)
  heading = along(way, run + 8.0) - along(way, run - 8.0)
  Pose { look: :bridging, at: along(way, run), angle: heading.y.atan2(heading.x), gait: run / 20.0 }
}

fn Chains.latched_pose(self, wall: Wall, rank: Int, now: F64) -> Pose {
  width = @anchor(:right).x - @anchor(:left).x
  spacing = min(F64(ant_reach) / F64(pace), width / max(@ants, 1.0))
  from_wall = max(@ants - F64(rank) - 1.0, 0.0) * spacing / 2.0

  slack = (F64(@gap.ants_to_span()) - @ants).clamp(0.0, 1.0)
  droop = slack * (1.35 + 0.15 * (3.0 * now).sin())
  angle = if wall == :left { droop } else { pi - droop }

  // They hang in three rows, which spread out if the bridge has more ants than it needs.
  row = (F64(rank / 2 % 3) - 0.3) * min(72.0 / spacing, 24.0)
  sag = (0.04 * width + (2.0 * now).sin()) * (pi * from_wall / width).sin()
  Pose {
    look: :bridging,
    at: @anchor(wall) + toward(angle) * from_wall + spot(0.0, row + sag),
    angle: angle + 0.6 * (quirk(rank) - 0.5),
    gait: quirk(rank) + 0.4 * now,
  }
}

fn Chains.anchor(self, wall: Wall) -> Spot { spot_of(@end_at(wall)) }

fn Chains.end_at(self, wall: Wall) -> Point {
  whole = @ants.floor().to_int_clamped(0)
  (before, after) = (creep_of(@gap, whole), creep_of(@gap, whole + 1))
  creep = before + (after - before) * (@ants - F64(whole))
  @gap.wall_at(wall, creep.to_int_clamped(0, at_mouth))
}

fn creep_of(gap: Gap, ants: Int) -> F64 { F64(gap.span(ants)?.creep else first_foothold) }
