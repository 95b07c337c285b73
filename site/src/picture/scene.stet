// Puts the whole picture together.
import browser
import ../rules/branch { Branch }
import ../rules/game { Game }
import ./bark { bark_pattern }
import ./bridges { bridge_poses }
import ./brush { Pen, path_through, stroke }
import ./camera { overview }
import ./forest { draw_forest, paint_forest }
import ./landmarks { draw_fig, draw_nest, draw_nest_shadow }
import ./motion { Motion }
import ./plants { Plants, grow_plants }
import ./spot { Spot, spot, spot_of }
import ./sprites { draw_ants, paint_sprites }
import ./walkers { corners, walker_poses }
import ./wood { Wood, carve }

// What's kept from frame to frame, since it's slow to paint.
pub type Scene {
  forest: HTMLCanvasElement,
  bark: CanvasPattern,
  sprites: HTMLCanvasElement,
  branch: Branch,
  wood: Wood,
  plants: Plants,
}

pub fn Scene.new(branch: Branch) -> Scene {
  Scene {
    forest: paint_forest(),
    bark: bark_pattern(),
    sprites: paint_sprites(),
    branch,
    wood: carve(branch),
    plants: grow_plants(branch),
  }
}

pub fn Scene.draw(self, pen: Pen, screen: Spot, game: Game, motion: Motion) {
  camera = overview(@branch, screen)
  draw_forest(pen, @forest, screen)
  origin = camera.on_screen(spot(0.0, 0.0), screen)
  pen.translate(origin.x, origin.y)
  pen.scale(camera.zoom, camera.zoom)
  @plants.draw(pen)
  @wood.draw(pen, @bark)
  stroke(pen, path_through(corners(game.trail)), 34.0, "rgb(255 240 200 / 0.16)")
  draw_nest(pen, spot_of(@branch.nest))
  draw_fig(pen, spot_of(@branch.food))
  draw_ants(pen, @sprites, bridge_poses(game.branch, motion) + walker_poses(game, motion))
  draw_nest_shadow(pen, spot_of(@branch.nest))
}
