// The two ends of the trail: a knothole for the nest, and a split fig.
import browser
import math { tau }
import ./brush { Pen, add_leaf, fill, fill_glow, fill_oval, path_through, stroke }
import ./spot { Spot, spot, toward }

pub fn draw_nest(pen: Pen, door: Spot) {
  center = door - spot(8.0, 0.0)
  fill_glow(pen, center, 125.0, "70 38 18", 0.55)
  for ring in reverse 0..4 {
    (across, down) = (52.0 + 11.0 * F64(ring), 46.0 + 7.0 * F64(ring))
    fill_oval(pen, center + spot(1.0, 2.0), across + 2.0, down + 2.0, "rgb(60 34 18 / 0.5)")
    fill_oval(pen, center, across, down, "hsl(31 38% {58 - 5 * ring}%)")
  }

  fill_oval(pen, center, 44.0, 39.0, "#46291a")
  fill_oval(pen, center + spot(2.0, 3.0), 39.0, 34.0, "#170c07")
}

// This goes over the ants, so that they fade into the dark.
pub fn draw_nest_shadow(pen: Pen, door: Spot) {
  for _ in 0..3 { fill_glow(pen, door - spot(5.0, 0.0), 42.0, "23 12 7", 1.0) }
}

pub fn draw_fig(pen: Pen, edge: Spot) {
  pen.save()
  pen.translate(edge.x + 36.0, edge.y)
  fill_glow(pen, spot(10.0, 10.0), 105.0, "40 18 10", 0.9)
  pen.rotate(0.45)
  leaf = Path2D()
  add_leaf(leaf, spot(0.0, -98.0), -0.35, 105.0, breadth: 0.55)
  fill(pen, leaf, "#4c8a3a")
  stroke(pen, Path2D("M0 -98 L84 -129"), 2.0, "#9ccb62")
  stroke(pen, Path2D("M0 -85 Q0 -105 -9 -114"), 9.0, "#6d8034")
  fill_fig(pen, 1.0, "#55285c")
  fill_fig(pen, 0.91, "#f6ebc6")
  fill_fig(pen, 0.76, "#e2476a")
  fill_glow(pen, spot(0.0, 0.0), 42.0, "120 14 48", 0.85)
  stroke(pen, seeds(), 2.2, "#ffd991")
  pen.restore()
}

fn fill_fig(pen: Pen, size: F64, color: Str) {
  pen.save()
  pen.scale(size, size)
  fill(
    pen,
    Path2D("M-8 -92 C-16 -56 -64 -48 -64 4 C-64 78 64 78 64 4 C64 -48 16 -56 8 -92 Z"),
    color,
  )
  pen.restore()
}

// Each seed is a golden angle round from the last, as in a sunflower.
fn seeds() -> Path2D {
  path = Path2D()
  for seed in 3..48 {
    (direction, radius) = (toward(0.382 * tau * F64(seed)), 5.4 * F64(seed).sqrt())
    path.add_path(path_through([direction * radius, direction * (radius + 3.0)]))
  }

  path
}
