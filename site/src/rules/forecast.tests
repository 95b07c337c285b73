import ./samples { notched, zigzag }

// Tries every size of every remaining bridge. No gap of zigzag's has room for more than 23 ants.
fn by_brute_force(branch: Branch, bridges: List<Size>) -> Int {
  walkers = branch.colony - bridges.sum()
  if bridges.size == branch.gaps.size {
    return food_gathered(walkers, shortest_trail(branch, bridges).length)
  }

  var best = 0
  for ants in 0..=min(walkers, 24) { best = max(best, by_brute_force(branch, bridges + [ants])) }
  best
}

test "once every gap has its bridge, the forecast is the tally" {
  expect best_food(notched, [0]) == 2_000
  expect best_food(notched, [5]) == 1_900
  expect best_food(notched, [32]) == 2_266
  expect best_food(notched, [100]) == 0
}

test "the forecast matches a search of every plan" {
  branch = Branch { ..zigzag, colony: each(3, 20, 150) }
  expect best_food(branch, []) == by_brute_force(branch, [])
}

test "it still matches once the first bridge is fixed" {
  branch = Branch { ..zigzag, colony: each(25, 60, 400) }
  bridges: List<Size> = [each(0, 1, 4, 11, 24)]
  expect best_food(branch, bridges) == by_brute_force(branch, bridges)
}
