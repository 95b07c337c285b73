// The canvas, and the loop that paints it.
import browser
import page
import ./holding
import ./picture/brush { Pen }
import ./picture/camera { Camera, framing }
import ./picture/scene { Scene, Textures }
import ./picture/spot { Spot, spot }
import ./play

pub view Stage() {
  var canvas: HTMLCanvasElement? = none
  var restorations = 0

  // When the browser resets its graphics, each canvas comes back blank in its own time. So whenever
  // one does, everything is painted afresh.
  task paint {
    run while @canvas is not none
    restart on @restorations

    pen = @canvas?.get_context("2d") else return
    textures = Textures()
    for sheet in [pen.canvas] + textures.sheets() {
      sheet.on_contextrestored(_ => @restorations += 1)
    }

    loop { await film_game(pen, textures) }
  }

  <canvas
    role="img"
    aria-label="A column of ants, marching round the gaps in a branch from their nest to a fig"
    on.mount={@canvas = element}
  ></canvas>
}

// Paints one game, and returns when another has begun.
fn film_game(pen: Pen, textures: Textures) {
  round = play.round
  scene = Scene(textures, play.game.branch, play.light)
  var camera = wanted_framing(fit(pen)), filmed_until = play.motion.now
  while play.round == round {
    screen = fit(pen)
    camera.glide(wanted_framing(screen), play.motion.now - filmed_until)
    if prefers_stillness() { camera = wanted_framing(screen) }
    filmed_until = play.motion.now
    scene.draw(pen, screen, covered_by_advice(pen), camera, play.game, play.motion, play.payoff)
    _ = await Window.next_frame()
  }
}

fn wanted_framing(screen: Spot) -> Camera {
  leaving = play.motion.spotlight().map(((leaver, _)) => leaver.recruit.place)
  is_holding = holding.is_on and not prefers_stillness()
  framing(play.game, play.motion.now, is_holding, screen, leaving: leaving)
}

// How many pixels down the canvas the advice reaches.
fn covered_by_advice(pen: Pen) -> F64 {
  advice = page.rect(".coach") else return 0.0
  advice.y + advice.height - pen.canvas.get_bounding_client_rect().y
}

fn prefers_stillness() -> Bool { Window.matches_media("(prefers-reduced-motion: reduce)") }

// Gives the canvas enough pixels to be sharp, and returns its size on the page.
fn fit(pen: Pen) -> Spot {
  canvas = pen.canvas
  screen = spot(F64(max(canvas.client_width, 1)), F64(max(canvas.client_height, 1)))
  density = min(window.device_pixel_ratio, 2.0)
  (width, height) = ((screen.x * density).to_int_clamped(), (screen.y * density).to_int_clamped())
  if canvas.width != width { canvas.width = width }
  if canvas.height != height { canvas.height = height }
  pen.set_transform(density, 0, 0, density, 0, 0)
  screen
}
