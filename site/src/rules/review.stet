// Looks back at a finished game, to say how good it was and where any food was lost.
import ./branch { Branch }
import ./forecast { best_food, best_food_with }

// A gap's chart goes on for this many ants past both the bridge that was built and the best one.
const chart_margin = 6

// `ideal` is the best size for the bridge, given those before it. If several tie, it's the nearest.
pub data GapReview { forecasts: List<Int>, built: Int, ideal: Int, food_lost: Int }

pub data Review { food: Int, unbridged: Int, best: Int, gaps: List<GapReview> }

pub type Stars = Int where 0 <= it <= 3

pub fn review_of(branch: Branch, bridges: [Size]) -> Review {
  Review {
    food: best_food(branch, bridges),
    unbridged: best_food(branch, bridges.map(_ => Size(0))),
    best: best_food(branch, []),
    gaps: List.filled_by(
      bridges.size,
      place => review_gap(branch, bridges[..place], bridges[place]),
    ),
  }
}

fn review_gap(branch: Branch, earlier: [Size], built: Size) -> GapReview {
  peak = best_food(branch, earlier)
  var forecasts = List<Int>(), ties = List<Int>()
  for ants in 0..=branch.colony - earlier.sum() {
    if ties.last() is some(tie) and ants > max(tie, built) + chart_margin { break }
    forecasts.push(best_food_with(branch, earlier, ants))
    if forecasts[ants] == peak { ties.push(ants) }
  }

  ideal = ties.min_by(ants => (ants - built).abs()) else panic("no bridge meets the forecast")
  GapReview { forecasts, built, ideal, food_lost: peak - forecasts[built] }
}

// How much of the food that bridges could have added was won, rounded down.
pub fn Review.percent(self) -> Int {
  // Only a tally that can't be beaten is called perfect.
  claim (result >= 100) == (@food >= @best)

  if @food >= @best { return 100 }
  if @food <= @unbridged { return 0 }
  100 * (@food - @unbridged) / (@best - @unbridged)
}

pub fn Review.stars(self) -> Stars { stars_for(@percent()) }

table stars_for(percent: Int) -> Stars {
  97..=100 => 3
  85..=96  => 2
  50..=84  => 1
  else     => 0
}
