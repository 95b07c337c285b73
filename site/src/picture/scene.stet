// Puts the whole picture together.
import browser
import ../rules/branch { Branch }
import ./bark { bark_pattern }
import ./brush { Pen }
import ./camera { overview }
import ./forest { draw_forest, paint_forest }
import ./spot { Spot, spot }
import ./wood { Wood, carve }

// What's kept from frame to frame, since it's slow to paint.
pub type Scene { forest: HTMLCanvasElement, bark: CanvasPattern, branch: Branch, wood: Wood }

pub fn Scene.new(branch: Branch) -> Scene {
  Scene { forest: paint_forest(), bark: bark_pattern(), branch, wood: carve(branch) }
}

pub fn Scene.draw(self, pen: Pen, screen: Spot) {
  camera = overview(@branch, screen)
  draw_forest(pen, @forest, screen)
  origin = camera.on_screen(spot(0.0, 0.0), screen)
  pen.translate(origin.x, origin.y)
  pen.scale(camera.zoom, camera.zoom)
  @wood.draw(pen, @bark)
}
