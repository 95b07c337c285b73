import ../rules/levels { Level }
import ../rules/playing { watch_hold }
import ../rules/point { pace }
import ./bridges { bridge_poses }
import ./spot { Spot, along, length_of }
import ./walkers { send_to_bridge }

// A bridge's ants hang in three rows, and the middles of the lowest are up to 20 paces below its
// top.
const bridge_depth = 20.0

fn is_over_air(gap: Gap, at: Spot) -> Bool {
  depth = (at.y - spot_of(gap.tip()).y) * F64(gap.edge.outward) / F64(gap.depth)
  creep = (depth * F64(at_mouth)).to_int_clamped(0, at_mouth)
  spot_of(gap.wall_at(:left, creep)).x + 1.0 < at.x < spot_of(gap.wall_at(:right, creep)).x - 1.0
}

// The points of the dotted trail that have neither wood nor an ant under them.
fn stray_dots(game: Game, motion: Motion) -> List<Spot> {
  line = corners(promised_trail(game, motion) else return [])
  ants = bridge_poses(game.branch, motion)
  dots = List.filled_by(length_of(line).to_int_clamped(0) / 8, i => along(line, 8.0 * F64(i)))
  dots.filter(at => {
    game.branch.gaps.any(gap => is_over_air(gap, at))
      and not ants.any(ant => (ant.at - at).length() < bridge_depth)
  })
}

// Holds at the page's speed until the bridge has this many ants, and looks at every frame.
fn hold_and_check_dots(edit game: Game, edit motion: Motion, ants: Int) {
  watch_hold(edit game, ants, 28 * pace / 20, (held, joined) => {
    motion.now += 0.05
    send_to_bridge(held, edit motion, joined)
    expect stray_dots(held, motion) == []
  })
}

fn release(edit game: Game, edit motion: Motion) {
  motion.note_release(game)
  game.release()
}

test "the dotted trail keeps to Lightning Scar's second bridge as it grows, and then catches up" {
  var game = Game(Level.lightning_scar.branch(0)), motion = Motion {}
  hold_and_check_dots(edit game, edit motion, 13)
  release(edit game, edit motion)
  hold_and_check_dots(edit game, edit motion, 10)
  expect promised_trail(game, motion) is not none

  motion.now += 0.7
  expect promised_trail(game, motion) == shortest_trail(game.branch, [13, 10])
}

test "on every branch, the dotted trail crosses a gap only where a bridge is drawn" {
  set_time_limit(120s)
  var game = Game(Level.all[each(0..Level.all.size)].branch(71)), motion = Motion {}
  ants = each(7, 24, 40)
  for _ in 0..game.branch.gaps.size {
    hold_and_check_dots(edit game, edit motion, ants)
    release(edit game, edit motion)
  }
}

test "there's no dotted trail while the ants that will span the gap are still on their way" {
  var game = Game(Level.first_crack.branch(0)), motion = Motion {}
  joined = game.march(150 * pace, true)
  send_to_bridge(game, edit motion, joined)
  motion.now = 0.5
  expect game.recruits > 10 and promised_trail(game, motion) is none
  motion.now = 0.7
  expect promised_trail(game, motion) is not none
}
