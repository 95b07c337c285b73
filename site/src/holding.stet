// The player's hold on the button, by mouse, finger, Space or Enter.
import ./rules/hold { Hand, Hold }

var hold: Hold? = none

// Whether a press has ended at the current gap.
pub var has_tried_gap = false

pub live is_on = @hold is not none

pub fn is_by(hand: Hand) -> Bool { @hold?.hand == hand }

pub fn is_tap_at(time: F64) -> Bool { @hold is some(hold) and hold.is_tap_at(time) }

// A real press takes over from a click, so that a hold is never left stuck on.
pub fn begin(hand: Hand, time: F64) {
  if @is_on and not is_by(:click) { return }
  @hold = Hold { hand, since: time, took_over: @is_on }
}

// Ends this hand's hold, if it has one, and returns it. Only the hand that began a hold can end it,
// so that a second finger doesn't skip a gap.
pub fn end(hand: Hand) -> Hold? {
  if not is_by(hand) { return none }
  @has_tried_gap = true
  @hold.take()
}

// Ends any hold without finishing the bridge, so that the player can carry on with it.
pub fn interrupt() {
  if @is_on { @has_tried_gap = true }
  @hold = none
}

// The same, for a hand that the browser has taken off the button.
pub fn cancel(hand: Hand) {
  if is_by(hand) { interrupt() }
}

pub fn reset_for_new_gap() { (@hold, @has_tried_gap) = (none, false) }

// A key that's let go in another window is never reported.
task notice_leaving {
  loop {
    await Window.wait_for(["blur"])
    interrupt()
  }
}
