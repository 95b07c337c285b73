// Marks on the branch that show the trail, the current gap, and what letting go would do.
import browser
import ../rules/game { Game }
import ../rules/gap { Gap, at_mouth, first_foothold }
import ../rules/trail { Trail, shortest_trail }
import ./bridges { trail_as_drawn }
import ./brush { Pen, fill_glow, path_through, stroke }
import ./motion { Motion }
import ./spot { across, spot, spot_of }
import ./walkers { corners }

// The dark inside of a split shows along its left wall, so the middle of the open part is a little
// to the right of the gap's own.
const apparent_middle = 0.53

pub fn draw_guides(pen: Pen, game: Game, motion: Motion) {
  stroke(pen, path_through(corners(game.trail)), 16.0, "rgb(255 240 200 / 0.16)")
  detour = shortest_trail(game.branch, [])
  if detour != game.trail {
    dot(pen, path_through(corners(detour)), "rgb(60 32 16 / 0.4)")
  }

  place = game.current_place() else return
  if promised_trail(game, motion) is some(promised) {
    dot(pen, path_through(corners(promised)), "#fffbe8")
  }

  gap = game.branch.gaps[place]
  fill_glow(pen, spot_of(gap.tip()), 70.0 + 8.0 * (4.0 * motion.now).sin(), "255 236 150", 0.85)
  if game.recruits == 0 { draw_arrows(pen, gap, motion.now) }
}

// The trail over the growing bridge, if that's a shortcut yet.
fn promised_trail(game: Game, motion: Motion) -> Trail? {
  trail = trail_as_drawn(game.branch, motion)
  if trail.uses_bridge(game.bridges.size) { trail } else { none }
}

fn dot(pen: Pen, path: Path2D, color: Str) {
  pen.save()
  pen.set_line_dash([1, 10])
  stroke(pen, path, 4.0, color)
  pen.restore()
}

// A ripple of arrows shows which way the bridge will creep.
fn draw_arrows(pen: Pen, gap: Gap, now: F64) {
  for i in 0..4 {
    creep = 2 * first_foothold + i * at_mouth / 10
    middle = across(gap, creep, apparent_middle)
    size = 8.0 + 3.0 * F64(i)
    point = middle + spot(0.0, size * F64(gap.edge.outward))
    arrow = path_through([middle - spot(size, 0.0), point, middle + spot(size, 0.0)])
    brightness = 0.6 + 0.35 * (4.0 * now - F64(i)).sin()
    stroke(pen, arrow, 4.0, "rgb(255 200 90 / {brightness.to_fixed(2)})")
  }
}
