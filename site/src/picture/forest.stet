// The forest behind the branch. It's painted small, so that it's out of focus when it's enlarged.
import browser
import math { pi }
import random { Rng }
import ./brush { Pen, add_leaf, fill, fill_glow, fill_oval, new_sheet, path_through, pick, stroke }
import ./spot { Spot, spot }

const width = 640
const height = 320

pub fn paint_forest() -> HTMLCanvasElement {
  pen = new_sheet(width, height)
  sky = pen.create_linear_gradient(0, 0, 0, height)
  sky.add_color_stop(0, "#3d7352")
  sky.add_color_stop(0.45, "#17443b")
  sky.add_color_stop(1, "#0a2122")
  pen.fill_style = sky
  pen.fill_rect(0, 0, width, height)
  fill_glow(pen, spot(190.0, -30.0), 240.0, "236 240 160", 0.55)

  var rng = random.new(4)
  trees = new_sheet(width, height)
  paint_trunks(trees, edit rng)
  paint_foliage(trees, edit rng)
  pen.filter = "blur(2px)"
  pen.draw_image(trees.canvas, 0, 0)
  pen.canvas
}

fn paint_trunks(pen: Pen, edit rng: Rng) {
  for _ in 0..20 {
    x = pick(edit rng, 0.0, F64(width))
    trunk = path_through([spot(x, -20.0), spot(x + pick(edit rng, -30.0, 30.0), 340.0)])
    stroke(pen, trunk, pick(edit rng, 4.0, 26.0), "rgb(6 26 26 / 0.25)")
  }
}

fn paint_foliage(pen: Pen, edit rng: Rng) {
  for color in ["rgb(110 170 90 / 0.13)", "rgb(8 40 32 / 0.35)"] {
    leaves = Path2D()
    for _ in 0..110 {
      add_leaf(leaves, anywhere(edit rng), pick(edit rng, 0.0, pi), pick(edit rng, 16.0, 44.0))
    }

    fill(pen, leaves, color)
  }

  for _ in 0..60 {
    radius = pick(edit rng, 2.0, 8.0)
    fill_oval(pen, anywhere(edit rng), radius, radius, "rgb(230 245 170 / 0.08)")
  }
}

fn anywhere(edit rng: Rng) -> Spot { spot(F64(rng.below(width)), F64(rng.below(height) - 20)) }

// Covers a screen of this size.
pub fn draw_forest(pen: Pen, forest: HTMLCanvasElement, screen: Spot) {
  size = spot(F64(width), F64(height)) * max(screen.x / F64(width), screen.y / F64(height))
  pen.draw_image(forest, (screen.x - size.x) / 2.0, 0, size.x, size.y)
}
