import ./counting { lengths_by_ants }
import ./levels { Level }
import ./samples { notched, zigzag }

// Tries every size of every remaining bridge. No gap of zigzag's has room for more than 23 ants.
fn by_brute_force(branch: Branch, bridges: List<Size>) -> Int {
  walkers = branch.colony - bridges.sum()
  if bridges.size == branch.gaps.size {
    return food_gathered(walkers, shortest_trail(branch, bridges).length)
  }

  var best = 0
  for ants in 0..=min(walkers, 24) { best = max(best, by_brute_force(branch, bridges + [ants])) }
  best
}

test "once every gap has its bridge, the forecast is the tally" {
  expect best_food(notched, [0]) == 2_000
  expect best_food(notched, [5]) == 1_900
  expect best_food(notched, [32]) == 2_266
  expect best_food(notched, [100]) == 0
}

test "the forecast matches a search of every plan" {
  branch = Branch { ..zigzag, colony: each(3, 20, 150) }
  expect best_food(branch, []) == by_brute_force(branch, [])
}

test "it still matches once the first bridge is fixed" {
  branch = Branch { ..zigzag, colony: each(25, 60, 400) }
  bridges: List<Size> = [each(0, 1, 4, 11, 24)]
  expect best_food(branch, bridges) == by_brute_force(branch, bridges)
}

fn by_counting_ants(branch: Branch, bridges: [Size]) -> Int {
  var best = 0
  for ants, length in lengths_by_ants(branch, bridges) {
    best = max(best, (branch.colony - ants) * 400_000 * 10 / (2 * length))
  }

  best
}

test "the two slow models agree" {
  branch = Branch { ..zigzag, colony: each(3, 20, 150) }
  expect by_counting_ants(branch, []) == by_brute_force(branch, [])
}

test "the best possible tally of every fixed branch matches the model" {
  branch = Level.all[each(0..Level.all.size)].branch(0)
  expect best_food(branch, []) == by_counting_ants(branch, [])
}

test "so does the forecast on any branch, after any bridges" (
  level: Level,
  seed: u32,
  sizes: [u8; 5],
  finished: u8,
) {
  set_time_limit(120s)
  for branch in [level.branch(seed), Level.wild.branch(seed)] {
    var bridges = List<Size>()
    for size in sizes[..finished % branch.gaps.size] {
      bridges.push(min(size % 64, branch.colony - bridges.sum()))
    }

    expect best_food(branch, bridges) == by_counting_ants(branch, bridges)
  }
}
