// The game that's being played, and the passing of time in it.
import ./rules/game { Game }
import ./rules/levels { Level }
import ./rules/point { pace }

const paces_a_second = 64.0

// A hidden tab gets no frames, so a longer gap between two counts as this many seconds.
const longest_frame = 0.1

pub var game = Game(Level.first_crack.branch(0))

task march {
  var last_frame = await Window.next_frame()
  loop {
    now = await Window.next_frame()
    advance(min((now - last_frame) / 1000.0, longest_frame))
    last_frame = now
  }
}

fn advance(seconds: F64) {
  stride = (seconds * paces_a_second * F64(pace)).round().to_int_clamped(0)
  _ = @game.march(stride, false)
}
