// When things happened. The rules change at once, and the picture takes a moment to catch up.
import ../rules/column { Ant }
import ../rules/game { Game }
import ./pose { Pose }
import ./spot { Spot, spot_of }

const seconds_to_reroute = 0.9

// For this long, the picture points out an ant that was sent back.
const seconds_in_spotlight = 2.0

// An ant that left the trail at `turnoff`, for the bridge at gap `place`. `from` is how it was
// drawn then, which is somewhere else if it was still catching up with a release.
pub data Recruit { place: Int, joined_at: F64, from: Pose, turnoff: Spot }

// A recruit that was sent back. It goes by `way` from where it was drawn to its place in the
// column, which is `ant`.
pub data Leaver { recruit: Recruit, left_at: F64, way: List<Spot>, ant: Ant }

pub type Cause = release | send_back(Leaver)

// A moment when the column was given its trail afresh, and the game as it was until then.
pub data Reroute { at: F64, before: Game, cause: Cause }

// Times are in seconds since the game began.
pub data Motion { now: F64 = 0.0, recruits: List<Recruit> = [], reroutes: List<Reroute> = [] }

// For a game that's shown long after its bridges were built.
pub fn Motion.settled(game: Game) -> Motion {
  var motion = Motion {}
  for place, ants in game.bridges {
    tip = spot_of(game.branch.gaps[place].tip())
    for _ in 0..ants {
      motion.enlist(place, Pose { look: :walking, at: tip, angle: 0.0, gait: 0.0 }, tip)
    }
  }

  motion.now = 60.0
  motion
}

pub fn Motion.enlist(edit self, place: Int, from: Pose, turnoff: Spot) {
  @recruits.push(Recruit { place, joined_at: @now, from, turnoff })
}

pub fn Motion.note_release(edit self, before: Game) {
  @reroutes.push(Reroute { at: @now, before, cause: :release })
}

// The latest recruit leaves its bridge by `way`, and walks again as `ant`.
pub fn Motion.note_send_back(edit self, before: Game, way: [Spot], ant: Ant) {
  recruit = @recruits.pop() else panic("nobody is in a bridge")
  leaver = Leaver { recruit, left_at: @now, way, ant }
  @reroutes.push(Reroute { at: @now, before, cause: :send_back(leaver) })
}

pub fn Motion.leavers(self) -> List<Leaver> {
  @reroutes.filter_map(reroute => if reroute.cause is :send_back(leaver) { leaver } else { none })
}

// The ant that was sent back just now, and how much of its time in the spotlight is left, from 1 to
// 0.
pub fn Motion.spotlight(self) -> (Leaver, F64)? {
  leaver = try @leavers().last()
  left = 1.0 - (@now - leaver.left_at) / seconds_in_spotlight
  if left > 0.0 { (leaver, left) } else { none }
}

// The reroutes that the column is still catching up with, oldest first.
pub fn Motion.recent_reroutes(self) -> [Reroute] {
  @reroutes[@reroutes.count(reroute => @now - reroute.at >= seconds_to_reroute)..]
}

// How far the column has got in leaving the trail that it had before this reroute, from 0 to 1.
pub fn Reroute.progress(self, now: F64) -> F64 { eased((now - @at) / seconds_to_reroute) }

// Goes from 0 to 1 as `progress` does, but starts and stops gently.
pub fn eased(progress: F64) -> F64 {
  part = progress.clamp(0.0, 1.0)
  part * part * (3.0 - 2.0 * part)
}
