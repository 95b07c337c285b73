// A length of bark that repeats along the branch, with its rounded shading painted in.
import browser
import math { tau }
import random { Rng }
import ./brush { Pen, fill_oval, new_sheet, path_through, pick, stroke }
import ./spot { Spot, spot }

const length = 1200.0
const half_height = 350.0
const pixels_per_pace = 1.5

pub fn bark_pattern() -> CanvasPattern {
  pen = new_sheet(in_pixels(length), in_pixels(2.0 * half_height))
  pen.scale(pixels_per_pace, pixels_per_pace)
  pen.translate(0, half_height)
  pen.fill_style = "#b98f5e"
  pen.fill_rect(0, -half_height, length, 2.0 * half_height)

  var rng = random.new(11)
  paint_grain(pen, edit rng, 50, 30.0, "rgb(226 192 138 / 0.16)")
  paint_grain(pen, edit rng, 50, 20.0, "rgb(120 80 48 / 0.12)")
  paint_grain(pen, edit rng, 260, 2.0, "rgb(245 220 175 / 0.24)")
  paint_grain(pen, edit rng, 300, 2.2, "rgb(84 52 30 / 0.2)")
  paint_grain(pen, edit rng, 46, 4.0, "rgb(74 44 24 / 0.26)")
  for _ in 0..9 {
    center = spot(pick(edit rng, 60.0, length), pick(edit rng, -260.0, 260.0))
    paint_specks(pen, edit rng, center, "rgb(200 214 168 / 0.3)")
  }

  paint_roundness(pen)
  paint_moss(pen, edit rng)
  pattern = pen.create_pattern(pen.canvas, "repeat") else panic("the bark has no size")
  pattern.set_transform(a: 1.0 / pixels_per_pace, d: 1.0 / pixels_per_pace, f: -half_height)
  pattern
}

fn in_pixels(paces: F64) -> Int { (paces * pixels_per_pace).to_int_clamped() }

fn paint_grain(pen: Pen, edit rng: Rng, count: Int, widest: F64, color: Str) {
  for _ in 0..count {
    start = spot(pick(edit rng, 30.0, length + 30.0), pick(edit rng, -half_height, half_height))
    line = List.filled_by(rng.between(4, 24), i => along_grain(start + spot(16.0 * F64(i), 0.0)))
    width = pick(edit rng, 0.3, 1.0) * widest

    // Whatever runs off the right end comes back on the left, so that the repeats have no seam.
    stroke(pen, path_through(line), width, color)
    stroke(pen, path_through(line.map(at => at - spot(length, 0.0))), width, color)
  }
}

fn along_grain(at: Spot) -> Spot {
  turn = tau * at.x / length
  at + spot(0.0, 10.0 * (2.0 * turn + at.y / 70.0).sin() + 3.5 * (7.0 * turn - at.y / 31.0).sin())
}

fn paint_specks(pen: Pen, edit rng: Rng, center: Spot, color: Str) {
  for _ in 0..60 {
    at = center + spot(22.0 * rng.normal(), 9.0 * rng.normal())
    radius = pick(edit rng, 1.0, 4.5)
    fill_oval(pen, at, radius, radius, color)
    fill_oval(pen, at - spot(length, 0.0), radius, radius, color)
  }
}

fn paint_roundness(pen: Pen) {
  shade = pen.create_linear_gradient(0, -half_height, 0, half_height)
  shade.add_color_stop(0, "rgb(50 36 16 / 0.65)")
  shade.add_color_stop(0.16, "rgb(150 110 60 / 0.05)")
  shade.add_color_stop(0.32, "rgb(255 236 190 / 0.3)")
  shade.add_color_stop(0.62, "rgb(120 80 40 / 0.05)")
  shade.add_color_stop(0.85, "rgb(50 28 18 / 0.35)")
  shade.add_color_stop(1, "rgb(22 14 12 / 0.9)")
  pen.fill_style = shade
  pen.fill_rect(0, -half_height, length, 2.0 * half_height)
}

fn paint_moss(pen: Pen, edit rng: Rng) {
  for (color, lowest) in [("#3d5c26", -290.0), ("#5b8230", -302.0), ("#8bb043", -316.0)] {
    for _ in 0..44 {
      center = spot(pick(edit rng, 80.0, length + 80.0), pick(edit rng, -335.0, lowest))
      paint_specks(pen, edit rng, center, color)
    }
  }
}
