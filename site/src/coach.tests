import ./rules/forecast { best_food_with }
import ./rules/levels { Level }
import ./rules/payoff { latest_payoff }
import ./rules/playing { hold_until }
import ./rules/point { pace }

// The forecast and the advice during a hold, when the bridges have these sizes.
fn while_holding(level: Level, sizes: [Int]) -> (Int, Text) {
  var game = Game(level.branch(0))
  for place, ants in sizes {
    if place > 0 { game.release() }
    hold_until(edit game, ants, pace / 20)
    expect game.recruits == ants
  }

  forecasts =
    List.filled_by(game.recruits + 1, ants => best_food_with(game.branch, game.bridges, ants))
  (forecasts[game.recruits], while_building(latest_payoff(game, forecasts, level.light), forecasts))
}

test "a bridge is said to be behind skipping until it has caught up" {
  (ants, forecast, said) = each(
    (0, 2_116, "Keep holding. The bridge has to reach across."),
    (8, 2_048, "This bridge is still 68 mg behind skipping the gap."),
    (13, 2_107, "This bridge is still 9 mg behind skipping the gap."),
    (14, 2_117, "Each new ant is still paying off."),
  )
  expect while_holding(:lightning_scar, [13, 11, 44, ants]) == (forecast, said)
}

test "an ant that gains nothing has lost no food, and a bridge that ties isn't behind" {
  expect while_building(Payoff.food(0), [2_000, 900, 900])
    == "This bridge is still 1,100 mg behind skipping the gap."
  expect while_building(Payoff.food(3), [900, 897, 900]) == "The gains are nearly gone."
}

test "at night, the advice doesn't give the forecast away" {
  expect while_building(Payoff.trail(9), [900, 800, 820])
    == "The dotted line is the trail you'd get by letting go."
}
