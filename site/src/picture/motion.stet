// When things happened. The rules change at once, and the picture takes a moment to catch up.
import ../rules/trail { Trail }
import ./pose { Pose }

const seconds_to_reroute = 0.9

// An ant that left the trail for the bridge at gap `place`.
pub data Recruit { place: Int, joined_at: F64, from: Pose }

// Times are in seconds since the game began.
pub data Motion {
  now: F64 = 0.0,
  recruits: List<Recruit> = [],
  former_trail: Trail? = none,
  released_at: F64 = 0.0,
}

pub fn Motion.enlist(edit self, place: Int, from: Pose) {
  @recruits.push(Recruit { place, joined_at: @now, from })
}

pub fn Motion.leave(edit self, trail: Trail) {
  @former_trail = trail
  @released_at = @now
}

// The trail that the column is leaving, if any, and how far it has got, from 0 to 1.
pub fn Motion.rerouting(self) -> (Trail, F64)? {
  progress = (@now - @released_at) / seconds_to_reroute
  if progress >= 1.0 { return none }
  (try @former_trail, eased(progress))
}

// Goes from 0 to 1 as `progress` does, but starts and stops gently.
pub fn eased(progress: F64) -> F64 {
  part = progress.clamp(0.0, 1.0)
  part * part * (3.0 - 2.0 * part)
}
