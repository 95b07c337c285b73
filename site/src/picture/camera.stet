// Which part of the branch is on the screen.
import ../rules/branch { Branch }
import ../rules/game { Game }
import ../rules/gap { at_mouth }
import ./spot { Spot, spot, spot_of }

const end_margin = 200.0

// `zoom` is in screen pixels to the pace.
pub data Camera { center: Spot, zoom: F64 }

// A game opens on the whole branch for this many seconds.
const opening_shot = 1.6

// Looking back, the camera shows at least this many paces before the last bridge's gap.
const look_back_margin = 180.0

// Where the camera would like to be. It leans in during a hold, until the bridge nears the mouth.
// Otherwise it looks back far enough to show an ant that's leaving the bridge at gap `leaving`.
pub fn framing(
  game: Game,
  seconds: F64,
  is_holding: Bool,
  screen: Spot,
  leaving: Int? = none,
) -> Camera {
  whole = overview(game.branch, screen)
  place = game.current_place() else return whole
  if seconds < opening_shot and not is_holding { return whole }

  gap = game.branch.gaps[place]
  creep = gap.span(game.recruits)?.creep else 0
  is_close = is_holding and creep < at_mouth * 2 / 3
  in_view = if is_close { spot(480.0, 580.0) } else { spot(620.0, 790.0) }
  zoom = max(min(screen.x / in_view.x, screen.y / in_view.y), whole.zoom)

  // There's no point in panning past the nest or the food.
  leeway = max(whole.center.x + end_margin - screen.x / zoom / 2.0, 0.0)
  var focus = F64(gap.x)
  if leaving is some(behind) and not is_holding {
    focus = min(focus, F64(game.branch.gaps[behind].x) - look_back_margin + screen.x / zoom / 2.0)
  }

  x = focus.clamp(whole.center.x - leeway, whole.center.x + leeway)
  y = if is_close { spot_of(gap.wall_at(:left, at_mouth * 2 / 5)).y } else { 0.0 }
  Camera { center: spot(x, y + whole.center.y), zoom }
}

// Shows everything from the nest to the food.
fn overview(branch: Branch, screen: Spot) -> Camera {
  length = spot_of(branch.food).x
  Camera {
    center: spot(length / 2.0, -20.0),
    zoom: min(screen.x / (length + 2.0 * end_margin), screen.y / 840.0),
  }
}

pub fn Camera.on_screen(self, at: Spot, screen: Spot) -> Spot {
  (at - @center) * @zoom + screen / 2.0
}

// A rectangle of the branch.
pub data Area { top_left: Spot, bottom_right: Spot }

// What the player can see, if something lies over this many pixels at the top of the screen.
pub fn Camera.in_view(self, screen: Spot, covered: F64) -> Area {
  Area {
    top_left: @center + (spot(0.0, covered) - screen / 2.0) / @zoom,
    bottom_right: @center + screen / 2.0 / @zoom,
  }
}

pub fn Camera.glide(edit self, goal: Camera, seconds: F64) {
  part = 1.0 - (-2.6 * seconds).exp()
  @center = @center.mix(goal.center, part)
  @zoom += (goal.zoom - @zoom) * part
}
