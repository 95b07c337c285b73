// Finds the shortest route for each number of recruits. No price for a recruit can stand in for
// this, since a route that's best for some number may not be the cheapest at any price.
import ./gap { Gap }
import ./route {
  Prices, Route, Stop, can_walk, cost_between, cost_of, is_in_order, is_route, recruits_for,
  step_cost,
}

// `row[n]` is the shortest route to some stop that takes exactly n recruits, if any route does.
type Row = List<Route?>

// The stop that a route comes from last, and the route's whole length.
data Approach { from: Int, length: Int }

// Returns the row of the last stop.
pub fn shortest_by_recruits(gaps: [Gap], stops: [Stop]) -> List<Route?> {
  proved require stops.size > 0 and is_in_order(stops) and stops[0].recruits == 0

  claim leads_to(gaps, stops, result, stops[stops.size - 1])
  claim every other: List<Stop> {
    if is_route(gaps, stops, other) and other.last() == stops.last() {
      has_route(result, recruits_for(other), cost_of(Prices {}, other))
    }
  }

  var rows: List<Row> = [[Route { stops: [stops[0]], cost: 0 }]]
  for next in 1..stops.size {
    invariant rows.size == next and has_route(rows[0], 0, 0)

    // This is what makes each route the shortest for its recruits.
    invariant has_no_shortcut(gaps, stops, rows)

    rows.push(next_row(gaps, stops, rows))
  }

  prove every other: List<Stop> {
    if is_route(gaps, stops, other) and other.last() == stops.last() {
      has_route(rows[stops.size - 1], recruits_for(other), cost_of(Prices {}, other))
    }
  } by {
    nothing_is_shorter(gaps, stops, rows, other, stops.size - 1)
  }

  rows[stops.size - 1]
}

// The row of the first stop that has none.
fn next_row(gaps: [Gap], stops: [Stop], rows: [Row]) -> Row {
  proved require rows.size < stops.size
  proved require every i in 0..rows.size { leads_to(gaps, stops, rows[i], stops[i]) }

  claim leads_to(gaps, stops, result, stops[rows.size])
  claim every from in 0..rows.size {
    if can_walk(gaps, stops[from], stops[rows.size]) {
      keeps_up(result, stops[rows.size], rows[from], stops[from])
    }
  }

  goal = stops[rows.size]
  approaches = best_approaches(gaps, stops, rows)
  List.filled_by(goal.recruits + approaches.size, recruits => {
    if recruits < goal.recruits { return none }
    approach = try approaches[recruits - goal.recruits]
    earlier = rows[approach.from][recruits - goal.recruits] else panic("it came from nowhere")
    Route { stops: earlier.stops + [goal], cost: approach.length }
  })
}

// The best approach to that stop, for each number of recruits that's taken before it.
fn best_approaches(gaps: [Gap], stops: [Stop], rows: [Row]) -> List<Approach?> {
  proved require rows.size < stops.size

  claim every recruits, cell in result {
    if cell is some(approach) { is_approach(gaps, stops, rows, recruits, approach) }
  }

  claim every from in 0..rows.size {
    if can_walk(gaps, stops[from], stops[rows.size]) {
      has_tried(result, rows[from], cost_between(Prices {}, stops[from], stops[rows.size]))
    }
  }

  goal = stops[rows.size]
  var found = List<Approach?>()
  for from, row in rows {
    if can_walk(gaps, stops[from], goal) {
      keep_shorter(edit found, from, row, step_cost(Prices {}, stops[from], goal))
    }
  }

  found
}

fn keep_shorter(edit found: List<Approach?>, from: Int, row: Row, step: Int) {
  claim has_tried(found, row, step) and is_improved(found, old found, from, row, step)

  if found.size < row.size { found.grow_by(row.size - found.size, none) }
  for recruits, cell in row {
    route = cell else continue
    if found[recruits] is some(best) and best.length <= route.cost + step { continue }
    found[recruits] = Approach { from, length: route.cost + step }
  }
}

// Each of the row's routes ends at this stop, and has the recruits and the length that it says.
pub spec fn leads_to(gaps: [Gap], stops: [Stop], row: [Route?], end: Stop) -> Bool {
  every recruits, cell in row {
    if cell is some(route) {
      is_route(gaps, stops, route.stops)
        and route.stops.last() == end
        and recruits_for(route.stops) == recruits
        and route.cost == cost_of(Prices {}, route.stops)
    }
  }
}

// The row has a route with this many recruits, which is no longer than this.
pub spec fn has_route(row: [Route?], recruits: Int, length: Int) -> Bool {
  0 <= recruits < row.size and row[recruits] is some(route) and route.cost <= length
}

spec fn is_approach(
  gaps: [Gap],
  stops: [Stop],
  rows: [Row],
  recruits: Int,
  approach: Approach,
) -> Bool {
  0 <= approach.from < rows.size < stops.size
    and can_walk(gaps, stops[approach.from], stops[rows.size])
    and 0 <= recruits < rows[approach.from].size
    and rows[approach.from][recruits] is some(route)
    and approach.length
      == route.cost + cost_between(Prices {}, stops[approach.from], stops[rows.size])
}

// No route in the row, with one more step, is shorter than the approach that was found.
spec fn has_tried(found: [Approach?], row: [Route?], step: Int) -> Bool {
  row.size <= found.size and every recruits, cell in row {
    if cell is some(route) {
      found[recruits] is some(best) and best.length <= route.cost + step
    }
  }
}

// Each approach is as it was, or else is a shorter one by way of this row.
spec fn is_improved(
  found: [Approach?],
  before: [Approach?],
  from: Int,
  row: [Route?],
  step: Int,
) -> Bool {
  before.size <= found.size and every recruits, cell in found {
    was = if recruits < before.size { before[recruits] } else { none }
    cell == was
      or (cell is some(now)
        and recruits < row.size
        and row[recruits] is some(route)
        and now.from == from
        and now.length == route.cost + step
        and (was is none or (was is some(longer) and now.length <= longer.length)))
  }
}

// A step from `start` to `goal` doesn't beat any of the goal's routes.
spec fn keeps_up(goals_row: [Route?], goal: Stop, starts_row: [Route?], start: Stop) -> Bool {
  every recruits, cell in starts_row {
    if cell is some(route) {
      has_route(
        goals_row,
        recruits + goal.recruits,
        route.cost + cost_between(Prices {}, start, goal),
      )
    }
  }
}

spec fn has_no_shortcut(gaps: [Gap], stops: [Stop], rows: [Row]) -> Bool {
  rows.size <= stops.size and every to in 0..rows.size {
    every from in 0..to {
      if can_walk(gaps, stops[from], stops[to]) {
        keeps_up(rows[to], stops[to], rows[from], stops[from])
      }
    }
  }
}

// If no one step is a shortcut then no whole route is, by induction on its length.
proof fn nothing_is_shorter(gaps: [Gap], stops: [Stop], rows: [Row], other: [Stop], end: Int) {
  require rows.size == stops.size and 0 <= end < stops.size
  require has_route(rows[0], 0, 0) and has_no_shortcut(gaps, stops, rows)
  require is_in_order(stops) and stops[0].recruits == 0

  claim if is_route(gaps, stops, other) and other.last() == stops[end] {
    has_route(rows[end], recruits_for(other), cost_of(Prices {}, other))
  }

  if other.size > 1 and stops.find(other[other.size - 2]) is some(before) {
    nothing_is_shorter(gaps, stops, rows, other[..other.size - 1], before)
  }
}
