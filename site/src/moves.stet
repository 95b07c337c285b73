// What the player can do, when it's allowed, and what's saved as a result.
import ./course { Course }
import ./holding
import ./migrating
import ./play
import ./progress
import ./rules/hold { Hand }
import ./rules/review { score_of }

pub live can_send_back = play.game.can_send_back() and not holding.is_on

pub fn choose(course: Course) {
  match course {
    :level(level) => play.open_level(level)
    :migration => migrating.resume_saved()
  }
}

pub fn start_over() {
  match play.setting {
    :level(_) => play.replay_branch()
    :migration(shown) => migrating.resume(shown)
  }
}

// `time` is the event's own, since a busy page may hear of it late.
pub fn press(hand: Hand, time: F64) {
  if play.phase == :building { holding.begin(hand, time) }
}

pub fn let_go(hand: Hand, time: F64) {
  ended = holding.end(hand) else return
  if ended.finishes(play.game.recruits, time) { move_on() }
}

// Finishes the current gap's bridge, or skips the gap if it has none.
pub fn move_on() {
  if play.phase != :building or holding.is_on { return }
  play.release()
  if play.phase == :foraging {
    progress.hide_new_stars()
    save_outcome()
  }
}

pub fn send_back() {
  if not @can_send_back { return }
  play.send_back()
  if play.phase == :foraging { save_outcome(is_correction: true) }
}

// The outcome is known as soon as the last gap is finished or skipped. If that gap's bridge then
// gives an ant back, what was saved has to be corrected.
fn save_outcome(is_correction: Bool = false) {
  bridges = play.game.bridges
  match play.setting {
    :level(_) => progress.record(play.course, score_of(play.game.branch, bridges).stars())
    :migration(shown) if is_correction => migrating.correct_day(shown, bridges)
    :migration(shown) => migrating.count_day(shown, bridges)
  }
}
