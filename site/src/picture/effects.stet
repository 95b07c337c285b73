// What shows when an ant joins a bridge, or leaves one.
import browser
import ../rules/game { Game }
import ../rules/gap { Gap, first_foothold }
import ../rules/payoff { Mood, Payoff }
import ./brush { Pen, fill, fill_glow, fill_oval }
import ./camera { Area }
import ./motion { Motion, eased }
import ./pose { Pose }
import ./spot { Spot, middle_of, spot }
import ./sprites { draw_ants }

// Bridge ants carry nothing, so a recruit drops its crumb.
pub fn draw_dropped_crumbs(pen: Pen, motion: Motion) {
  for recruit in motion.recruits + motion.leavers().map(leaver => leaver.recruit) {
    age = motion.now - recruit.joined_at
    if recruit.from.look != :laden or age > 2.0 { continue }
    fallen = spot(30.0 * (40.0 * recruit.joined_at).sin() * age, (420.0 * age - 130.0) * age)
    fill_oval(pen, recruit.from.at + fallen, 3.6, 3.2, "#ff5c83")
  }
}

// An ant that was sent back glows, and keeps its amber for a moment, so that the eye can follow it.
// `poses` has one for each walker.
pub fn draw_leaver(
  pen: Pen,
  sprites: HTMLCanvasElement,
  game: Game,
  motion: Motion,
  poses: [Pose],
) {
  (leaver, left) = motion.spotlight() else return
  rank = game.walkers.find_where(ant => ant.id == leaver.ant.id) else return

  pen.save()
  pen.global_alpha = eased(3.0 * left)
  fill_glow(pen, poses[rank].at, 48.0, "255 255 255", 0.95)
  draw_ants(pen, sprites, [Pose { ..poses[rank], look: :bridging }])
  pen.restore()
}

table color_of(mood: Mood) -> Str {
  :neutral => "#f4ecd8"
  :paying  => "#a6e57a"
  :fading  => "#ffbe4a"
  :costing => "#ff9481"
}

const badge_height = 44.0
const badge_margin = 2.0

// `swell` is how much larger than usual the badge is drawn, just after an ant has joined.
data Badge { center: Spot, width: F64, swell: F64 }

// The badge goes just ahead of the bridge, where the player is already looking, or as near to that
// as it can while it's all in view.
fn place_badge(gap: Gap, ants: Size, width: F64, age: F64, in_view: Area) -> Badge {
  creep = gap.span(ants)?.creep else first_foothold
  ahead = middle_of(gap, creep) + spot(0.0, 8.0 + 58.0 * F64(gap.edge.outward))
  swell = 1.0 + 0.15 * (-14.0 * age).exp()

  reach = spot(width, badge_height) * (swell / 2.0) + spot(badge_margin, badge_margin)
  center = ahead.max(in_view.top_left + reach).min(in_view.bottom_right - reach)
  Badge { center, width, swell }
}

pub fn draw_payoff(pen: Pen, payoff: Payoff, game: Game, motion: Motion, in_view: Area) {
  gap = game.branch.gaps[game.bridges.size]
  latest = motion.recruits.last() else return

  pen.save()
  pen.font = "bold 26px system-ui, sans-serif"
  width = pen.measure_text(payoff.label()).width + 32.0
  badge = place_badge(gap, game.recruits, width, motion.now - latest.joined_at, in_view)
  draw_badge(pen, badge, payoff.label(), color_of(payoff.mood()))
  pen.restore()
}

fn draw_badge(pen: Pen, badge: Badge, label: Str, color: Str) {
  pen.translate(badge.center.x, badge.center.y)
  pen.scale(badge.swell, badge.swell)
  pill = Path2D()
  pill.round_rect(-badge.width / 2.0, -badge_height / 2.0, badge.width, badge_height, 22)
  fill(pen, pill, "rgb(8 20 18 / 0.88)")
  pen.fill_style = color
  pen.text_align = :center
  pen.fill_text(label, 0, 9)
}
