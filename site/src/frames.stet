// The game's clock, which marches the column by a stride in each frame.
import ./holding
import ./logbook
import ./play
import ./rules/harvest { day_march }
import ./rules/point { in_paces, pace }

// These are in paces a second. Time slows during a hold, so that each recruit can be judged.
const marching_speed = 64.0
const holding_speed = 28.0
const time_lapse_speed = 1_600.0

// A hidden tab gets no frames, so a longer gap between two counts as this many seconds.
const longest_frame = 0.1

task keep_time {
  var last_frame = await Window.next_frame()
  loop {
    now = await Window.next_frame()
    seconds = min((now - last_frame) / 1000.0, longest_frame)
    play.animate(seconds)
    if not is_column_waiting(last_frame) { play.march(stride_in(seconds)) }
    last_frame = now
  }
}

// This goes by the frame's start, so that a release at the very end of a tap is heard in time.
fn is_column_waiting(frame_start: F64) -> Bool {
  holding.is_tap_at(frame_start) or logbook.question is not none
}

fn stride_in(seconds: F64) -> Size { (seconds * speed() * F64(pace)).round().to_int_clamped(0) }

// The day of foraging passes in a few seconds, speeding up from dawn and slowing toward dusk.
fn speed() -> F64 {
  if holding.is_on { return holding_speed }
  from_twilight = in_paces(min(play.game.foraged, day_march - play.game.foraged))
  min(marching_speed + 1.6 * F64(from_twilight), time_lapse_speed)
}
