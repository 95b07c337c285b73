// The canvas, and the loop that paints it.
import browser
import ./picture/brush { Pen }
import ./picture/scene { Scene }
import ./picture/spot { Spot, spot }
import ./play

pub view Stage() {
  <canvas
    role="img"
    aria-label="A branch with jagged gaps"
    on.mount={await paint(element)}
  ></canvas>
}

fn paint(canvas: HTMLCanvasElement) {
  pen = canvas.get_context("2d") else return
  scene = Scene(play.game.branch)
  loop {
    _ = await Window.next_frame()
    scene.draw(pen, fit(pen), play.game, play.motion)
  }
}

// Gives the canvas enough pixels to be sharp, and returns its size on the page.
fn fit(pen: Pen) -> Spot {
  canvas = pen.canvas
  screen = spot(F64(max(canvas.client_width, 1)), F64(max(canvas.client_height, 1)))
  density = min(window.device_pixel_ratio, 2.0)
  (width, height) = ((screen.x * density).to_int_clamped(), (screen.y * density).to_int_clamped())
  if canvas.width != width { canvas.width = width }
  if canvas.height != height { canvas.height = height }
  pen.set_transform(density, 0, 0, density, 0, 0)
  screen
}
