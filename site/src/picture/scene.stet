// Puts the whole picture together.
import browser
import ../rules/branch { Branch }
import ../rules/game { Game }
import ../rules/harvest { day_march }
import ../rules/levels { Light }
import ../rules/payoff { Payoff }
import ./bark { bark_pattern }
import ./bridges { bridge_poses }
import ./brush { Pen }
import ./camera { Camera }
import ./effects { draw_dropped_crumbs, draw_leaver, draw_payoff }
import ./forest { draw_forest, paint_forest }
import ./guides { draw_guides }
import ./landmarks { draw_nest_shadow }
import ./lighting { draw_motes, draw_sun, tint }
import ./motion { Motion }
import ./scenery { Scenery, new_scenery_sheet }
import ./spot { Spot, spot, spot_of }
import ./sprites { draw_ants, paint_sprites }
import ./walkers { walker_poses }

// These are slow to make, and are the same for every branch.
pub type Textures {
  forest: HTMLCanvasElement,
  bark: CanvasPattern,
  sprites: HTMLCanvasElement,
  sheet: Pen,
}

pub fn Textures.new() -> Textures {
  Textures {
    forest: paint_forest(),
    bark: bark_pattern(),
    sprites: paint_sprites(),
    sheet: new_scenery_sheet(),
  }
}

// The canvases that each frame is copied from.
pub fn Textures.sheets(self) -> List<HTMLCanvasElement> { [@forest, @sprites, @sheet.canvas] }

pub type Scene { textures: Textures, scenery: Scenery, light: Light }

pub fn Scene.new(textures: Textures, branch: Branch, light: Light) -> Scene {
  Scene { textures, scenery: Scenery(branch, textures.bark, textures.sheet), light }
}

// The ants go on after the tint, so that they stand out at night. The advice lies over the top
// `covered` pixels of the screen.
pub fn Scene.draw(
  self,
  pen: Pen,
  screen: Spot,
  covered: F64,
  camera: Camera,
  game: Game,
  motion: Motion,
  payoff: Payoff?,
) {
  day_part = F64(game.foraged) / F64(day_march)
  draw_forest(pen, @textures.forest, screen)
  through_camera(pen, screen, camera, () => @scenery.draw(pen))
  tint(pen, screen, @light, day_part)
  through_camera(pen, screen, camera, () => {
    @draw_colony(pen, game, motion)
    if payoff is some(latest) {
      draw_payoff(pen, latest, game, motion, camera.in_view(screen, covered))
    }
  })

  draw_sun(pen, screen, day_part)
  draw_motes(pen, screen, @light, motion.now)
}

fn Scene.draw_colony(self, pen: Pen, game: Game, motion: Motion) {
  draw_guides(pen, game, motion)
  walkers = walker_poses(game, motion)
  draw_ants(pen, @textures.sprites, bridge_poses(game.branch, motion) + walkers)
  draw_leaver(pen, @textures.sprites, game, motion, walkers)
  draw_nest_shadow(pen, spot_of(game.branch.nest))
  draw_dropped_crumbs(pen, motion)
}

// Runs `paint` with the pen measuring in paces, and not in screen pixels.
fn through_camera(pen: Pen, screen: Spot, camera: Camera, paint: fn()) {
  origin = camera.on_screen(spot(0.0, 0.0), screen)
  pen.save()
  pen.translate(origin.x, origin.y)
  pen.scale(camera.zoom, camera.zoom)
  paint()
  pen.restore()
}
