// The branch and everything on it that keeps still. It's painted once, and copied to each frame.
import browser
import ../rules/branch { Branch }
import ./brush { Pen, new_sheet }
import ./landmarks { draw_fig, draw_nest }
import ./plants { grow_plants }
import ./spot { Spot, spot, spot_of }
import ./wood { carve }

const width = 4_000.0
const height = 1_000.0
const pixels_per_pace = 1.5

pub type Scenery { picture: HTMLCanvasElement, corner: Spot }

pub fn Scenery.new(branch: Branch, bark: CanvasPattern, sheet: Pen) -> Scenery {
  corner = spot(spot_of(branch.food).x - width, -height) / 2.0
  sheet.save()
  sheet.scale(pixels_per_pace, pixels_per_pace)
  sheet.clear_rect(0, 0, width, height)
  sheet.translate(-corner.x, -corner.y)
  grow_plants(branch, corner.x, corner.x + width).draw(sheet)
  carve(branch).draw(sheet, bark)
  draw_nest(sheet, spot_of(branch.nest))
  draw_fig(sheet, spot_of(branch.food))
  fade_ends(sheet, corner)
  sheet.restore()
  Scenery { picture: sheet.canvas, corner }
}

// It's large, so one sheet is reused for every branch.
pub fn new_scenery_sheet() -> Pen {
  new_sheet((width * pixels_per_pace).to_int_clamped(), (height * pixels_per_pace).to_int_clamped())
}

// On a screen that's wide enough to show its ends, the branch fades into the haze.
fn fade_ends(pen: Pen, corner: Spot) {
  haze = pen.create_linear_gradient(corner.x, 0, corner.x + width, 0)
  for (at, color) in [(0.0, "#000"), (0.08, "#0000"), (0.92, "#0000"), (1.0, "#000")] {
    haze.add_color_stop(at, color)
  }

  pen.global_composite_operation = :destination_out
  pen.fill_style = haze
  pen.fill_rect(corner.x, corner.y, width, height)
}

pub fn Scenery.draw(self, pen: Pen) {
  pen.draw_image(@picture, @corner.x, @corner.y, width, height)
}
