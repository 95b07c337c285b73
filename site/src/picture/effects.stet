// What shows when an ant joins a bridge.
import browser
import ../rules/game { Game }
import ../rules/gap { first_foothold }
import ../rules/payoff { Mood, Payoff }
import ./brush { Pen, fill, fill_oval }
import ./motion { Motion }
import ./spot { spot, spot_of }

// Bridge ants carry nothing, so a recruit drops its crumb.
pub fn draw_dropped_crumbs(pen: Pen, motion: Motion) {
  for recruit in motion.recruits {
    age = motion.now - recruit.joined_at
    if recruit.from.look != :laden or age > 2.0 { continue }
    fallen = spot(30.0 * (40.0 * recruit.joined_at).sin() * age, (420.0 * age - 130.0) * age)
    fill_oval(pen, recruit.from.at + fallen, 3.6, 3.2, "#ff5c83")
  }
}

table color_of(mood: Mood) -> Str {
  :neutral => "#f4ecd8"
  :paying  => "#a6e57a"
  :fading  => "#ffbe4a"
  :costing => "#ff9481"
}

// The badge goes just ahead of the bridge, where the player is already looking.
pub fn draw_payoff(pen: Pen, payoff: Payoff, game: Game, motion: Motion) {
  gap = game.branch.gaps[game.bridges.size]
  latest = motion.recruits.last() else return
  creep = gap.span(game.recruits)?.creep else first_foothold
  middle = spot_of(gap.wall_at(:left, creep)).mix(spot_of(gap.wall_at(:right, creep)), 0.5)
  swell = 1.0 + 0.15 * (-14.0 * (motion.now - latest.joined_at)).exp()

  pen.save()
  pen.translate(middle.x, middle.y + 8.0 + 58.0 * F64(gap.edge.outward))
  pen.scale(swell, swell)
  draw_badge(pen, payoff.label(), color_of(payoff.mood()))
  pen.restore()
}

fn draw_badge(pen: Pen, label: Str, color: Str) {
  pen.font = "bold 26px system-ui, sans-serif"
  width = pen.measure_text(label).width + 32.0
  pill = Path2D()
  pill.round_rect(-width / 2.0, -22, width, 44, 22)
  fill(pen, pill, "rgb(8 20 18 / 0.88)")
  pen.fill_style = color
  pen.text_align = :center
  pen.fill_text(label, 0, 9)
}
