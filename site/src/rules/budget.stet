// Finds the shortest route for each number of recruits. No price for a recruit can stand in for
// this, since a route that's best for some number may not be the cheapest at any price.
import ./gap { Gap }
import ./route { Prices, Route, Stop, can_walk, step_cost }

// `row[n]` is the shortest route to some stop that takes exactly n recruits, if any route does.
type Row = List<Route?>

// The stop that a route comes from last, and the route's whole length.
data Approach { from: Int, length: Int }

// Returns the row of the last stop.
pub fn shortest_by_recruits(gaps: [Gap], stops: [Stop]) -> List<Route?> {
  var rows: List<Row> = [[Route { stops: [stops[0]], cost: 0 }]]
  for _ in 1..stops.size { rows.push(next_row(gaps, stops, rows)) }

  rows[stops.size - 1]
}

// The row of the first stop that has none.
fn next_row(gaps: [Gap], stops: [Stop], rows: [Row]) -> Row {
  goal = stops[rows.size]
  var row = List<Route?>.filled(goal.recruits, none)
  for recruits, best in best_approaches(gaps, stops, rows) {
    row.push(best.map(approach => {
      earlier = rows[approach.from][recruits] else panic("the approach has no route")
      Route { stops: earlier.stops + [goal], cost: approach.length }
    }))
  }

  row
}

// The best approach to that stop, for each number of recruits that's taken before it.
fn best_approaches(gaps: [Gap], stops: [Stop], rows: [Row]) -> List<Approach?> {
  goal = stops[rows.size]
  var found = List<Approach?>()
  for from, row in rows {
    if can_walk(gaps, stops[from], goal) {
      keep_shorter(edit found, from, row, step_cost(Prices {}, stops[from], goal))
    }
  }

  found
}

fn keep_shorter(edit found: List<Approach?>, from: Int, row: Row, step: Int) {
  if found.size < row.size { found.grow_by(row.size - found.size, none) }
  for recruits, cell in row {
    route = cell else continue
    if found[recruits] is some(best) and best.length <= route.cost + step { continue }
    found[recruits] = Approach { from, length: route.cost + step }
  }
}
