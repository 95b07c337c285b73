import ../rules/levels { Level }
import ../rules/point { pace }
import ./camera { framing }

type Pixels = Int where 240 <= it <= 2_560

test "the label is whole, for any bridge on any screen, even as the camera glides" (
  level: Level,
  seed: u32,
  pixels: (Pixels, Pixels),
  text_width: u8,
) {
  screen = spot(F64(pixels.0), F64(pixels.1))
  covered = each(0.0, 85.0)
  var game = Game(level.branch(seed)), camera = framing(game, 0.0, false, screen)
  for gap in copy game.branch.gaps {
    for _ in 0..20 {
      _ = game.march(12 * pace, true)
      camera.glide(framing(game, 9.0, true, screen), 0.2)
      in_view = camera.in_view(screen, covered)
      for age in [0.0, 1.0] {
        badge = place_badge(gap, game.recruits, 90.0 + F64(text_width), age, in_view)
        reach = spot(badge.width, badge_height) * (badge.swell / 2.0)
        for corner in [badge.center - reach, badge.center + reach] {
          pixel = camera.on_screen(corner, screen)
          expect 0.0 <= pixel.x <= screen.x and covered <= pixel.y <= screen.y
        }
      }
    }

    game.release()
  }
}
