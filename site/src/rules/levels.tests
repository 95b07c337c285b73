import ./forecast { best_food }
import ./gap { at_mouth }
import ./trail { Trail, shortest_trail }

// The forecast for each size of the next bridge.
fn forecasts(branch: Branch, bridges: List<Size>) -> List<Int> {
  most = branch.gaps[bridges.size].ants_to_reach_mouth()
  List.filled_by(most + 1, ants => best_food(branch, bridges + [ants]))
}

fn best_plan(branch: Branch) -> List<Size> {
  var plan = List<Size>()
  for _ in branch.gaps {
    plan.push(forecasts(branch, plan).find(best_food(branch, [])) else panic("it's out of reach"))
  }

  plan
}

test "bridges are worth building on every branch" (level: Level, seed: u32) {
  branch = level.branch(seed)
  unbridged = best_food(branch, branch.gaps.map(_ => Size(0)))
  expect best_food(branch, []) * 100 >= unbridged * 103
}

test "holding until a recruit first lowers the forecast never misses a better bridge" {
  branch = Level.all[each(0..Level.all.size)].branch(0)
  plan = best_plan(branch)
  for place, gap in branch.gaps {
    spanning = forecasts(branch, plan[..place])[gap.ants_to_span()..]
    var ants = 0
    while spanning[ants + 1] >= spanning[ants] { ants += 1 }
    expect spanning.max() == spanning[ants]
  }
}

test "each level leads to the next tab's, until the wild one leads to itself" {
  expect Level.all.map(level_after) == Level.all[1..] + [Level.wild]
}

test "the shallow gaps aren't worth a bridge" {
  expect best_plan(Level.false_economy.branch(0)).find(0) == 1
  expect best_plan(Level.long_night.branch(0)).find(0) == 3
}

test "the trail keeps to the wood and the bridges, and no walk is shorter" (
  level: Level,
  seed: u32,
  sizes: [u8; 5],
) {
  branch = level.branch(seed)
  bridges = sizes[..branch.gaps.size].map(size => Size(size % 64))
  trail = shortest_trail(branch, bridges)
  expect keeps_to_wood(trail, branch)
  expect F64(trail.length).is_near(shortest_walk(branch, bridges), F64(pace) / 5.0)
}

fn keeps_to_wood(trail: Trail, branch: Branch) -> Bool {
  (trail.stops.size - 1).all_below(leg => {
    (from, to) = (trail.stops[leg].exit, trail.stops[leg + 1].entry)
    40.all_below(step => {
      x = from.x + (to.x - from.x) * step / 40
      y = from.y + (to.y - from.y) * step / 40
      not branch.gaps.any(gap => is_inside(gap, Point { x, y }))
    })
  })
}

fn is_inside(gap: Gap, point: Point) -> Bool {
  creep = (point.y - gap.tip().y) * gap.edge.outward * at_mouth / (gap.depth * pace)
  0 <= creep <= at_mouth
    and gap.wall_at(:left, creep).x + pace < point.x < gap.wall_at(:right, creep).x - pace
}

// A slow model that shares nothing with route.stet. It may walk between any two corners, in any
// order, as long as it doesn't cross the line down the middle of a gap.
fn shortest_walk(branch: Branch, bridges: [Size]) -> F64 {
  var corners: List<Point> = [branch.nest, branch.food], spans = List<(Point, Point)>()
  for place, gap in branch.gaps {
    corners.push(gap.tip())
    span = gap.span(bridges[place]) else continue
    corners.extend([span.left, span.right])
    spans.extend([(span.left, span.right), (span.right, span.left)])
  }

  var walked = List.filled(corners.size, F64.infinity())
  walked[0] = 0.0
  for _ in corners {
    for i, from in corners {
      for j, to in corners {
        if not spans.has((from, to)) and branch.gaps.any(gap => crosses(gap, from, to)) { continue }
        walked[j] = min(walked[j], walked[i] + F64(to.x - from.x).hypot(F64(to.y - from.y)))
      }
    }
  }

  walked[1]
}

fn crosses(gap: Gap, from: Point, to: Point) -> Bool {
  tip = gap.tip()
  beyond = Point {
    x: tip.x + 2 * gap.lean * pace,
    y: tip.y + 2 * gap.edge.outward * gap.depth * pace,
  }

  turn(from, to, tip) * turn(from, to, beyond) < 0
    and turn(tip, beyond, from) * turn(tip, beyond, to) < 0
}

fn turn(a: Point, b: Point, c: Point) -> Int {
  ((b.x - a.x) * (c.y - a.y) - (b.y - a.y) * (c.x - a.x)).sign()
}
