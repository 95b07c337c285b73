// Pictures of an ant at each step of its walk. Copying them is much faster than drawing each leg.
import browser
import math { pi, tau }
import ./brush { Pen, fill, fill_oval, new_sheet, path_through, stroke }
import ./pose { Look, Pose }
import ./spot { spot }

const steps = 8
const cell_paces = 40
const pixels_per_pace = 3
const cell_pixels = cell_paces * pixels_per_pace

pub fn paint_sprites() -> HTMLCanvasElement {
  pen = new_sheet(steps * cell_pixels, Look.all.size * cell_pixels)
  for row, look in Look.all {
    for step in 0..steps {
      (x, y) = (step * cell_pixels + cell_pixels / 2, row * cell_pixels + cell_pixels / 2)
      pen.set_transform(pixels_per_pace, 0, 0, pixels_per_pace, x, y)
      pen.scale(look.size, look.size)
      paint_limbs(pen, look, tau * F64(step) / F64(steps))
      paint_body(pen, look)
      if look == :laden { paint_crumb(pen) }
    }
  }

  pen.canvas
}

// An ant walks on two tripods, so each leg swings opposite to its neighbors.
fn paint_limbs(pen: Pen, look: Look, phase: F64) {
  limbs = Path2D()
  for side in [-1.0, 1.0] {
    for pair in [-1.0, 0.0, 1.0] {
      swing = 2.4 * side * (phase + pi * pair).sin()
      knee = spot(1.0 + 3.6 * pair + swing / 2.0, 4.8 * side)
      foot = spot(8.0 * pair + swing, (9.0 - pair.abs()) * side)
      limbs.add_path(path_through([spot(1.0 + pair, 0.0), knee, foot]))
    }

    feeler = spot(14.0, 3.5 * side + phase.cos())
    limbs.add_path(path_through([spot(8.0, side), spot(10.0, 4.0 * side), feeler]))
  }

  stroke(pen, limbs, 0.95, look.limbs)
}

fn paint_body(pen: Pen, look: Look) {
  for (x, long, wide) in [(-6.6, 4.8, 3.2), (1.0, 3.6, 1.7), (6.8, 2.9, 2.6)] {
    fill_oval(pen, spot(x, 0.0), long + 0.5, wide + 0.5, "#220e08")
    fill_oval(pen, spot(x, 0.0), long, wide, look.body)
    fill_oval(pen, spot(x + 0.3, -0.35 * wide), 0.5 * long, 0.28 * wide, look.shine)
  }
}

fn paint_crumb(pen: Pen) {
  crumb = Path2D("M9.5 -1.5 L12 -4 L16 -3 L17 1 L14 4 L10.5 3 Z")
  stroke(pen, crumb, 1.4, "#8d1638")
  fill(pen, crumb, "#ff5c83")
  fill_oval(pen, spot(13.5, -1.0), 1.4, 1.0, "#ffe2b8")
}

pub fn draw_ants(pen: Pen, sprites: HTMLCanvasElement, poses: [Pose]) {
  corner = -cell_paces / 2
  for pose in poses {
    step = (pose.gait * F64(steps)).to_int_clamped().floor_mod(steps)
    (x, y) = (step * cell_pixels, Int(pose.look) * cell_pixels)
    pen.save()
    pen.translate(pose.at.x, pose.at.y)
    pen.rotate(pose.angle)
    pen.draw_image(sprites, x, y, cell_pixels, cell_pixels, corner, corner, cell_paces, cell_paces)
    pen.restore()
  }
}
