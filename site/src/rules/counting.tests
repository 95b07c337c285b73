// A slow model for branches that have too many plans to try. It shares only the shape of a gap with
// the code.
import ./branch { Branch }
import ./gap { Gap }
import ./point { Point }

// The end of a way across a gap. `lengths[n]` is the shortest walk to it that takes n bridge ants.
data Landing { place: Int, at: Point, lengths: Map<Int, Int> }

// The shortest trail for each number of bridge ants.
pub fn lengths_by_ants(branch: Branch, bridges: [Size]) -> Map<Int, Int> {
  var start = Map<Int, Int>()
  start[bridges.sum()] = 0
  var landings: List<Landing> = [Landing { place: -1, at: branch.nest, lengths: start }]
  for place, gap in branch.gaps {
    landings.push(land(branch, landings, place, gap.tip(), gap.tip(), 0))
    for ants in 0..=min(branch.colony, gap.mouth_width / 7 + 1) {
      built = bridges.get(place)
      if built is not none and ants > 0 { break }
      span = gap.span(built else ants) else continue
      landings.push(land(branch, landings, place, span.left, span.right, ants))
    }
  }

  land(branch, landings, branch.gaps.size, branch.food, branch.food, 0).lengths
}

fn land(
  branch: Branch,
  earlier: [Landing],
  place: Int,
  left: Point,
  right: Point,
  recruits: Int,
) -> Landing {
  var lengths = Map<Int, Int>()
  for from in earlier {
    if from.place == place { break }
    if branch.gaps[from.place + 1..place].any(gap => is_in_the_way(gap, from.at, left)) { continue }
    step = measure(from.at, left) + measure(left, right)
    for ants, length in from.lengths {
      edit shortest = lengths.get_or_insert(ants + recruits, length + step)
      shortest = min(shortest, length + step)
    }
  }

  Landing { place, at: right, lengths }
}

fn measure(from: Point, to: Point) -> Int {
  F64((to.x - from.x).pow(2) + (to.y - from.y).pow(2)).sqrt().floor().to_int_clamped()
}

fn is_in_the_way(gap: Gap, from: Point, to: Point) -> Bool {
  tip = gap.tip()
  y = F64(from.y) + F64((to.y - from.y) * (tip.x - from.x)) / F64(to.x - from.x)
  if gap.edge == :bottom { y > F64(tip.y) } else { y < F64(tip.y) }
}
