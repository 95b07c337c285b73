import ./levels { Level }

test "the food lost at each gap adds up to the shortfall" (level: Level, sizes: [u8; 5]) {
  branch = level.branch(3)
  var bridges = List<Size>()
  for size in sizes[..branch.gaps.size] {
    bridges.push(min(size / 2, branch.colony - bridges.sum()))
  }

  review = review_of(branch, bridges)
  expect review.gaps.sum(gap => gap.food_lost) == review.score.best - review.score.food
  expect review.gaps.all(gap => gap.forecasts.max() == gap.forecasts[gap.ideal])
  expect review.gaps.all(gap => (gap.food_lost == 0) == (gap.built == gap.ideal))
}

test "stars go by the share of the possible gain" {
  (food, stars) =
    each((900, 0), (1499, 0), (1500, 1), (1849, 1), (1850, 2), (1969, 2), (1970, 3), (2000, 3))
  expect Score { food, unbridged: 1000, best: 2000 }.stars() == stars
}

test "if skipping a gap ties with a long bridge, the review rings whichever is nearer" {
  branch = Level.long_night.branch(0)
  for ants in [0, 15] {
    expect best_food(branch, [12, 59, ants]) == best_food(branch, [12, 59])
  }

  (built, ideal) = each((7, 0), (8, 15))
  expect review_of(branch, [12, 59, built, 0, 0]).gaps[2].ideal == ideal
}
