import ../rules/levels { Level }
import ../rules/playing { watch_hold }

fn shows(camera: Camera, at: Spot, screen: Spot) -> Bool {
  pixel = camera.on_screen(at, screen)
  0.0 < pixel.x < screen.x and 0.0 < pixel.y < screen.y
}

test "the current gap is always in view, and at the end so is the whole trail" (level: Level) {
  screen = each(spot(1280.0, 560.0), spot(390.0, 400.0), spot(840.0, 240.0))
  var game = Game(level.branch(1))
  for gap in copy game.branch.gaps {
    for is_holding in [false, true] {
      camera = framing(game, 9.0, is_holding, screen)
      expect shows(camera, spot_of(gap.tip()), screen)
      expect shows(camera, spot_of(gap.wall_at(:left, at_mouth * 3 / 4)), screen)
    }

    game.release()
  }

  camera = framing(game, 9.0, false, screen)
  expect [game.branch.nest, game.branch.food].all(end => shows(camera, spot_of(end), screen))
}

test "a bridge stays in view all the way to the mouth" {
  screen = each(spot(1280.0, 560.0), spot(436.0, 276.0))
  var game = Game(each(Level.first_crack, Level.moonrise).branch(0))
  watch_hold(edit game, 60, 500, (held, _) => {
    span = held.branch.gaps[0].span(held.recruits) else return
    expect shows(framing(held, 9.0, true, screen), spot_of(span.left), screen)
  })
}

test "a bridge that an ant is leaving is in view, with the current gap" (level: Level, seed: u32) {
  screen = each(spot(1280.0, 560.0), spot(390.0, 400.0), spot(360.0, 560.0), spot(436.0, 236.0))
  var game = Game(level.branch(seed))
  for place, gap in copy game.branch.gaps {
    game.release()
    camera = framing(game, 9.0, false, screen, leaving: place)
    expect shows(camera, spot_of(gap.wall_at(:left, at_mouth * 3 / 4)), screen)
    if game.current_place() is some(next) {
      expect shows(camera, spot_of(game.branch.gaps[next].tip()), screen)
    }
  }
}
