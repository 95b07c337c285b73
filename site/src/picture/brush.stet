// Small helpers for painting on a canvas.
import browser
import math { tau }
import random { Rng }
import ./spot { Spot, toward }

pub type Pen = CanvasRenderingContext2D

// A canvas that isn't on the page, for something that's painted once and copied many times.
pub fn new_sheet(width: Int, height: Int) -> Pen {
  canvas = document.create_element("canvas")
  canvas.width = width
  canvas.height = height

  // This keeps the painting off the GPU, which can take seconds over it when it has just been
  // reset.
  canvas.get_context("2d", will_read_frequently: true) else panic("this browser has no 2D canvas")
}

pub fn pick(edit rng: Rng, low: F64, high: F64) -> F64 { low + (high - low) * rng.float() }

pub fn fill_oval(pen: Pen, center: Spot, across: F64, down: F64, color: Str) {
  pen.fill_style = color
  pen.begin_path()
  pen.ellipse(center.x, center.y, across, down, 0, 0, tau)
  pen.fill()
}

// `rgb` is a color's three numbers, as in "255 200 80".
pub fn fill_glow(pen: Pen, center: Spot, radius: F64, rgb: Str, strength: F64) {
  glow = pen.create_radial_gradient(center.x, center.y, 0, center.x, center.y, radius)
  glow.add_color_stop(0, "rgb({rgb} / {strength.to_fixed(3)})")
  glow.add_color_stop(1, "rgb({rgb} / 0)")
  pen.fill_style = glow
  pen.fill_rect(center.x - radius, center.y - radius, 2.0 * radius, 2.0 * radius)
}

pub fn path_through(spots: [Spot]) -> Path2D {
  path = Path2D()
  for next in spots { path.line_to(next.x, next.y) }
  path
}

pub fn stroke(pen: Pen, path: Path2D, width: F64, color: Str) {
  pen.line_width = width
  pen.stroke_style = color
  pen.line_cap = :round
  pen.line_join = :round
  pen.stroke(path)
}

pub fn fill(pen: Pen, path: Path2D, color: Str) {
  pen.fill_style = color
  pen.fill(path)
}

// `breadth` is the leaf's width as a part of its length.
pub fn add_leaf(path: Path2D, base: Spot, angle: F64, length: F64, breadth: F64 = 0.4) {
  along = toward(angle) * length
  (widest, tip, out) = (base + along * 0.4, base + along, along.perpendicular() * breadth)
  path.move_to(base.x, base.y)
  path.quadratic_curve_to(widest.x + out.x, widest.y + out.y, tip.x, tip.y)
  path.quadratic_curve_to(widest.x - out.x, widest.y - out.y, base.x, base.y)
}
