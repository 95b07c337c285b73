// How a walker moves along the trail, and onto a new one.
import ./branch { Branch, Colony, most_ants }
import ./point { pace }
import ./trail { Passage, Trail, runs_along }

// A column evens itself out over a march of about this length.
const settling_march = 500 * pace

// `position` is how far the ant is through its round trip, which starts and ends at the nest.
pub data Ant { id: Int, position: Int }

pub spec fn ids(ants: [Ant]) -> [Int] { ants.map(ant => ant.id) }

pub spec fn are_distinct(ants: [Ant]) -> Bool {
  every later in 0..ants.size {
    every earlier in 0..later { ants[earlier].id != ants[later].id }
  }
}

pub spec fn Ant.is_on(self, trail: Trail) -> Bool { 0 <= @position < trail.round_trip() }

pub spec fn are_on(ants: [Ant], trail: Trail) -> Bool {
  every ant in ants { ant.is_on(trail) }
}

// Whether the ant could have got here by going forward at least `least`, and at most `most`.
pub spec fn Ant.has_gone(self, from: Ant, trail: Trail, least: Int, most: Int) -> Bool {
  (@position - from.position - least).floor_mod(trail.round_trip()) <= most - least
}

// Spreads a colony round the trail, a little unevenly so that its two lanes aren't in step.
pub fn line_up(colony: Colony, trail: Trail) -> List<Ant> {
  claim never panics
  claim result.size == colony and are_distinct(result) and are_on(result, trail)

  List.filled_by(colony, id => {
    tenths = 10 * id + id * id % 7
    Ant { id, position: trail.round_trip() * tenths / (10 * colony) }
  })
}

// Recruiting leaves holes in the column, and a shortcut leaves crowds. So each ant drifts toward an
// even spacing, about the column's middle. It drifts by at most half its stride, so that it never
// backs up.
pub fn spread_out(ants: [Ant], trail: Trail, stride: Size) -> List<Ant> {
  proved require ants.size <= most_ants and are_on(ants, trail)
  claim never panics
  claim ids(result) == ids(ants) and are_on(result, trail)
  claim every rank, ant in result { ant.has_gone(ants[rank], trail, -(stride / 2), stride / 2) }

  first = ants.first() else return []
  trip = trail.round_trip()
  leads = List.filled_by(ants.size, rank => {
    // Rounding can leave an ant just behind the first, which mustn't count as a whole trip ahead.
    ahead = (ants[rank].position - first.position + pace).floor_mod(trip) - pace
    ahead - trip * rank / ants.size
  })

  prove every lead in leads { -trip - pace <= lead <= trip }
  prove (-trip - pace) * ants.size <= leads.sum() <= trip * ants.size
  usual_lead = leads.sum() / ants.size
  prove -trip - pace <= usual_lead <= trip
  List.filled_by(ants.size, rank => {
    pull = (usual_lead - leads[rank]) * min(stride, settling_march) / settling_march
    drift = pull.clamp(-(stride / 2), stride / 2)
    Ant { ..ants[rank], position: (ants[rank].position + drift).floor_mod(trip) }
  })
}

// An ant falls in just ahead of the one that's behind it, since `spread_out` keeps their order.
pub fn fall_in(edit column: List<Ant>, ant: Ant, trail: Trail) {
  proved require are_distinct(column) and are_on(column, trail) and ant.is_on(trail)
  proved require every other in column { other.id != ant.id }
  claim never panics
  claim column.size == (old column).size + 1 and column.has(ant)
  claim every other in old column { column.has(other) }
  claim are_distinct(column) and are_on(column, trail)

  leads = column.map(other => (ant.position - other.position).floor_mod(trail.round_trip()))
  nearest = leads.min() else return column.push(ant)
  behind = leads.find_last_where(lead => lead == nearest) else panic("it's one of them")
  column.insert(behind + 1, ant)
}

// An ant on its way home is carrying a crumb.
pub fn Ant.is_homebound(self, trail: Trail) -> Bool { @position >= trail.length }

pub fn Ant.distance_from_nest(self, trail: Trail) -> Int {
  min(@position, trail.round_trip() - @position)
}

pub fn Ant.advanced(self, trail: Trail, stride: Size) -> Ant {
  claim if @is_on(trail) {
    result.is_on(trail) and result.has_gone(self, trail, stride, stride)
  }

  Ant { ..self, position: (@position + stride) % trail.round_trip() }
}

// Whether the next stride brings the ant to a gap, from either side.
pub fn Ant.reaches(self, trail: Trail, passage: Passage, stride: Size) -> Bool {
  trip = trail.round_trip()
  going_out = (passage.arrives - @position).floor_mod(trip)
  coming_home = (trip - passage.leaves - @position).floor_mod(trip)
  min(going_out, coming_home) < stride
}

// An ant comes to the near side of a gap on its way out, and to the far side on its way home.
spec fn Ant.is_at_gap_after(self, trail: Trail, passage: Passage, steps: Int) -> Bool {
  trip = trail.round_trip()
  position = (@position + steps) % trip
  position == passage.arrives or position == (trip - passage.leaves) % trip
}

// No stride is so long that an ant steps over the gap, or so short that it joins from afar.
pub proof fn reaching_is_arriving(ant: Ant, trail: Trail, passage: Passage, stride: Size) {
  require ant.is_on(trail) and 0 <= passage.arrives <= passage.leaves <= trail.length
  claim ant.reaches(trail, passage, stride)
    == any steps in 0..stride { ant.is_at_gap_after(trail, passage, steps) }

  trip = trail.round_trip()
  prove ant.is_at_gap_after(trail, passage, (passage.arrives - ant.position).floor_mod(trip))
  prove ant.is_at_gap_after(trail, passage, (trip - passage.leaves - ant.position).floor_mod(trip))
}

// On the new trail, the ant is between the same two gaps, and the same part of the way along.
pub fn Ant.rerouted(self, branch: Branch, from: Trail, to: Trail) -> Ant {
  proved require runs_along(from, branch) and runs_along(to, branch) and @is_on(from)
  claim never panics
  claim result.id == @id and result.is_on(to)

  (before, after) = (milestones(branch, from), milestones(branch, to))
  walked = @distance_from_nest(from)
  leg = before.find_last_where(milestone => milestone < walked) else return self
  part = (walked - before[leg]) * (after[leg + 1] - after[leg]) / (before[leg + 1] - before[leg])
  from_nest = after[leg] + part
  position = if @is_homebound(from) { to.round_trip() - from_nest } else { from_nest }
  Ant { ..self, position: position % to.round_trip() }
}

fn milestones(branch: Branch, trail: Trail) -> List<Int> {
  proved require runs_along(trail, branch)
  claim never panics
  claim result.size == 2 * branch.gaps.size + 2
  claim result.first() == 0 and result.last() == trail.length
  claim every milestone in result { 0 <= milestone <= trail.length }

  var distances: List<Int> = [0]
  for place in 0..branch.gaps.size {
    passage = trail.passage(branch, place)
    distances.extend([passage.arrives, passage.leaves])
  }

  distances + [trail.length]
}
