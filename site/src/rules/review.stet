// Looks back at a finished game, to say how good it was and where any food was lost.
import ./branch { Branch }
import ./forecast { best_food, best_food_with, is_best, is_plan, most_food, tally_of }

part proofs/review

// A gap's chart goes on for this many ants past both the bridge that was built and the best one.
const chart_margin = 6

// `ideal` is the best size for the bridge, given those before it. If several tie, it's the nearest.
pub data GapReview { forecasts: List<Int>, built: Int, ideal: Int, food_lost: Int }

pub type Food = Int where 0 <= it <= most_food

// The food that a game or a migration gathered, beside that with no bridges and with the best ones.
pub data Score { food: Food, unbridged: Food, best: Food }

// A branch's score, with a chart for each of its gaps.
pub data Review { score: Score, gaps: List<GapReview> }

pub type Stars = Int where 0 <= it <= 3

pub fn review_of(branch: Branch, bridges: [Size]) -> Review {
  require bridges.size == branch.gaps.size and bridges.sum() <= branch.colony
  claim never panics
  claim terminates
  claim result.score.food == tally_of(branch, bridges)
  claim result.score.unbridged == tally_of(branch, bridges.map(_ => Size(0)))
  claim is_best(branch, [], result.score.best)

  // Nobody is told that the best possible is less than they got, or than doing nothing would get.
  claim result.score.food <= result.score.best and result.score.unbridged <= result.score.best

  claim result.gaps.size == bridges.size
  claim every place, gap in result.gaps {
    gap.built == bridges[place] and gap.is_fair(branch, bridges[..place])
  }

  claim every place, gap in result.gaps { gap.rings_the_nearest(branch, bridges[..place]) }

  gaps = List.filled_by(bridges.size, place => review_gap(branch, bridges[..place], bridges[place]))
  Review { score: score_of(branch, bridges), gaps }
}

// This is much quicker than a review, whose charts are slow to work out after a long hold.
pub fn score_of(branch: Branch, bridges: [Size]) -> Score {
  require bridges.size == branch.gaps.size and bridges.sum() <= branch.colony
  claim never panics
  claim terminates
  claim result.food == tally_of(branch, bridges)
  claim result.unbridged == tally_of(branch, bridges.map(_ => Size(0)))
  claim is_best(branch, [], result.best)

  Score {
    food: best_food(branch, bridges),
    unbridged: best_food(branch, bridges.map(_ => Size(0))),
    best: best_food(branch, []),
  }
}

// The chart is true, no bridge beats the ideal one, and the loss is the difference between the two.
pub spec fn GapReview.is_fair(self, branch: Branch, earlier: [Size]) -> Bool {
  is_chart(branch, earlier, @forecasts)
    and 0 <= @built < @forecasts.size
    and 0 <= @ideal < @forecasts.size
    and is_best(branch, earlier, @forecasts[@ideal])
    and @food_lost == @forecasts[@ideal] - @forecasts[@built]
    and (@food_lost > 0 or @built == @ideal)
}

// Nobody is told that they were further from a best bridge than they were.
pub spec fn GapReview.rings_the_nearest(self, branch: Branch, earlier: [Size]) -> Bool {
  peak = @forecasts.get(@ideal) else return false
  every ants: Size {
    if keeps_forecast(branch, earlier, peak, ants) {
      (@ideal - @built).abs() <= (ants - @built).abs()
    }
  }
}

spec fn is_chart(branch: Branch, earlier: [Size], forecasts: [Int]) -> Bool {
  forecasts.size <= branch.colony + 1
    and every ants, food in forecasts { is_best(branch, earlier + [Size(ants)], food) }
}

fn review_gap(branch: Branch, earlier: [Size], built: Size) -> GapReview {
  proved require earlier.size < branch.gaps.size and earlier.sum() + built <= branch.colony
  claim never panics
  claim result.built == built and result.is_fair(branch, earlier)
  claim result.rings_the_nearest(branch, earlier)

  peak = best_food(branch, earlier)
  var forecasts = List<Int>(), ties = List<Int>()
  for ants in 0..branch.colony - earlier.sum() + 1 {
    invariant forecasts.size == ants and ties.size <= ants and is_chart(branch, earlier, forecasts)
    invariant every tie in ties { 0 <= tie < ants and forecasts[tie] == peak }
    invariant every size in 0..ants {
      ties.has(size) or (forecasts[size] < peak and not keeps_forecast(branch, earlier, peak, size))
    }

    // The forecast can have a second peak, so go on until any tie there would be further away.
    if ties.last() is some(tie) and ants > max(tie, built) + chart_margin {
      if ants - built > built - tie { break }
    }

    forecasts.push(best_food_with(branch, earlier, ants))
    proof forecast_never_rises(branch, earlier, peak, earlier + [Size(ants)], forecasts[ants])
    if forecasts[ants] == peak { ties.push(ants) }
  }

  proof some_bridge_keeps_forecast(branch, earlier, peak)
  ideal = ties.min_by(ants => (ants - built).abs()) else panic("no bridge meets the forecast")
  forecasts.truncate(max(ideal, built) + chart_margin + 1)
  GapReview { forecasts, built, ideal, food_lost: peak - forecasts[built] }
}

// How much of the food that bridges could have added was won, rounded down.
pub fn Score.percent(self) -> Int {
  // Only a tally that can't be beaten is called perfect.
  claim (result >= 100) == (@food >= @best)

  spec gain = max(@food - @unbridged, 0)
  spec room = @best - @unbridged
  claim if @food < @best and room > 0 { result * room <= 100 * gain < (result + 1) * room }
  claim 0 <= result <= 100
  claim never panics

  if @food >= @best { return 100 }
  if @food <= @unbridged { return 0 }
  100 * (@food - @unbridged) / (@best - @unbridged)
}

pub fn Score.stars(self) -> Stars {
  claim never panics
  claim result == [50, 85, 97].count(mark => @percent() >= mark)

  // A perfect game never misses a star, and bridges that added nothing never earn one.
  claim if @food >= @best { result == 3 } else if @food <= @unbridged { result == 0 }

  stars_for(@percent())
}

table stars_for(percent: Int) -> Stars {
  97..=100 => 3
  85..=96  => 2
  50..=84  => 1
  else     => 0
}
