import ./gap { Gap }
import ./levels { Level }
import ./point { Point }
import ./samples { notched, zigzag }

// Tries every size of every remaining bridge. No gap of zigzag's has room for more than 23 ants.
fn by_brute_force(branch: Branch, bridges: List<Size>) -> Int {
  walkers = branch.colony - bridges.sum()
  if bridges.size == branch.gaps.size {
    return food_gathered(walkers, shortest_trail(branch, bridges).length)
  }

  var best = 0
  for ants in 0..=min(walkers, 24) { best = max(best, by_brute_force(branch, bridges + [ants])) }
  best
}

test "once every gap has its bridge, the forecast is the tally" {
  expect best_food(notched, [0]) == 2_000
  expect best_food(notched, [5]) == 1_900
  expect best_food(notched, [32]) == 2_266
  expect best_food(notched, [100]) == 0
}

test "the forecast matches a search of every plan" {
  branch = Branch { ..zigzag, colony: each(3, 20, 150) }
  expect best_food(branch, []) == by_brute_force(branch, [])
}

test "it still matches once the first bridge is fixed" {
  branch = Branch { ..zigzag, colony: each(25, 60, 400) }
  bridges: List<Size> = [each(0, 1, 4, 11, 24)]
  expect best_food(branch, bridges) == by_brute_force(branch, bridges)
}

// The end of a way across a gap. `lengths[n]` is the shortest walk to it that takes n bridge ants.
data Landing { place: Int, at: Point, lengths: Map<Int, Int> }

// A slow model for branches that have too many plans to try. It finds the shortest trail for each
// number of bridge ants, and shares only the shape of a gap with the code.
fn by_counting_ants(branch: Branch, bridges: [Size]) -> Int {
  var start = Map<Int, Int>()
  start[bridges.sum()] = 0
  var landings: List<Landing> = [Landing { place: -1, at: branch.nest, lengths: start }]
  for place, gap in branch.gaps {
    landings.push(land(branch, landings, place, gap.tip(), gap.tip(), 0))
    for ants in 0..=min(branch.colony, gap.mouth_width / 7 + 1) {
      built = bridges.get(place)
      if built is not none and ants > 0 { break }
      span = gap.span(built else ants) else continue
      landings.push(land(branch, landings, place, span.left, span.right, ants))
    }
  }

  var best = 0
  end = land(branch, landings, branch.gaps.size, branch.food, branch.food, 0)
  for ants, length in end.lengths {
    best = max(best, (branch.colony - ants) * 400_000 * 10 / (2 * length))
  }

  best
}

fn land(
  branch: Branch,
  earlier: [Landing],
  place: Int,
  left: Point,
  right: Point,
  recruits: Int,
) -> Landing {
  var lengths = Map<Int, Int>()
  for from in earlier {
    if from.place == place { break }
    if branch.gaps[from.place + 1..place].any(gap => is_in_the_way(gap, from.at, left)) { continue }
    step = measure(from.at, left) + measure(left, right)
    for ants, length in from.lengths {
      edit shortest = lengths.get_or_insert(ants + recruits, length + step)
      shortest = min(shortest, length + step)
    }
  }

  Landing { place, at: right, lengths }
}

fn measure(from: Point, to: Point) -> Int {
  F64((to.x - from.x).pow(2) + (to.y - from.y).pow(2)).sqrt().floor().to_int_clamped()
}

fn is_in_the_way(gap: Gap, from: Point, to: Point) -> Bool {
  tip = gap.tip()
  y = F64(from.y) + F64((to.y - from.y) * (tip.x - from.x)) / F64(to.x - from.x)
  if gap.edge == :bottom { y > F64(tip.y) } else { y < F64(tip.y) }
}

test "the two slow models agree" {
  branch = Branch { ..zigzag, colony: each(3, 20, 150) }
  expect by_counting_ants(branch, []) == by_brute_force(branch, [])
}

test "the best possible tally of every fixed branch matches the model" {
  branch = Level.all[each(0..Level.all.size)].branch(0)
  expect best_food(branch, []) == by_counting_ants(branch, [])
}

test "so does the forecast on any branch, after any bridges" (
  level: Level,
  seed: u32,
  sizes: [u8; 5],
  finished: u8,
) {
  set_time_limit(120s)
  for branch in [level.branch(seed), Level.wild.branch(seed)] {
    var bridges = List<Size>()
    for size in sizes[..finished % branch.gaps.size] {
      bridges.push(min(size % 64, branch.colony - bridges.sum()))
    }

    expect best_food(branch, bridges) == by_counting_ants(branch, bridges)
  }
}
