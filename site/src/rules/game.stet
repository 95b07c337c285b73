// One play of a branch. A bridge is built at each gap in turn, and then the colony forages.
import ./branch { Branch }
import ./column { Ant, are_distinct, are_on, fall_in, ids, line_up, spread_out }
import ./forecast { tally_of }
import ./harvest { crumb_weight, day_march, food_gathered }
import ./trail { Trail, is_shortest, is_supported, runs_along, shortest_trail }

pub type Phase = building | foraging | finished

pub type Game {
  pub readonly branch: Branch,
  pub readonly walkers: List<Ant>,
  // The number of ants in each finished bridge. The current gap is the first that has no entry.
  pub readonly bridges: List<Size> = [],
  // The number that each had when it was finished, before any was sent back.
  pub readonly finished_with: List<Size> = [],
  // The number of ants in the bridge at the current gap.
  pub readonly recruits: Size = 0,
  // The id of the ant that joined a bridge last, unless it has been sent back.
  last_recruit: Int? = none,
  pub readonly trail: Trail,
  // How far each walker has gone since the last bridge was finished.
  pub readonly foraged: Size = 0,
}
  // Walking ants and bridge ants always add up to the whole colony.
  claim @walkers.size + @bridges.sum() + @recruits == @branch.colony
  // No ant is counted as two walkers.
  claim are_distinct(@walkers)
  // Walkers take the shortest route that the finished bridges allow.
  claim is_shortest(@trail, @branch, @bridges)
  claim runs_along(@trail, @branch) and are_on(@walkers, @trail)
  // A bridge carries traffic only when it has enough ants to span its gap.
  claim is_supported(@trail, @bridges)
  // The day begins with the last release, and ends at dusk.
  claim @bridges.size <= @branch.gaps.size and @foraged <= day_march
  claim if @bridges.size < @branch.gaps.size { @foraged == 0 } else { @recruits == 0 }
  // No bridge gives back more than one ant.
  claim @finished_with.size == @bridges.size
  claim every place, ants in @bridges { ants <= @finished_with[place] <= ants + 1 }
  // Whenever an ant might be sent back, it's known, and it isn't walking already.
  claim if @recruits > 0 or (@foraged < day_march and can_spare_one(@bridges, @finished_with)) {
    @last_recruit is not none
  }
  claim every walker in @walkers { @last_recruit != walker.id }

// Whether the last gap that was settled has a bridge, and that still has all its ants.
fn can_spare_one(bridges: [Size], finished_with: [Size]) -> Bool {
  bridges.last() is some(ants) and ants > 0 and finished_with.last() == ants
}

pub fn Game.new(branch: Branch) -> Game {
  claim never panics
  claim result.branch == branch and result.bridges.is_empty() and result.recruits == 0

  trail = shortest_trail(branch, [])
  Game { branch, walkers: line_up(branch.colony, trail), trail }
}

// A game in which these bridges were built, and the day has passed.
pub fn Game.at_dusk(branch: Branch, bridges: [Size]) -> Game {
  require bridges.size == branch.gaps.size and bridges.sum() <= branch.colony
  claim never panics
  claim result.branch == branch and result.bridges == bridges and result.phase() == :finished

  trail = shortest_trail(branch, bridges)
  walkers = line_up(branch.colony - bridges.sum(), trail)
  Game { branch, walkers, bridges, finished_with: bridges, trail, foraged: day_march }
}

pub fn Game.phase(self) -> Phase {
  claim (result == :building) == (@bridges.size < @branch.gaps.size)
  claim (result == :finished) == (@foraged == day_march)

  if @bridges.size < @branch.gaps.size { return :building }
  if @foraged < day_march { :foraging } else { :finished }
}

// The index of the gap that has the player's attention.
pub fn Game.current_place(self) -> Int? {
  if @phase() == :building { @bridges.size } else { none }
}

pub fn Game.bridge_ants(self) -> Int {
  claim never panics
  claim result + @walkers.size == @branch.colony

  @bridges.sum() + @recruits
}

pub fn Game.food(self) -> Int {
  claim never panics

  // Each ant that isn't in a bridge brings a crumb for each round trip that it has walked.
  spec carriers = @branch.colony - @bridges.sum() - @recruits
  claim result == carriers * @foraged * crumb_weight / (2 * @trail.length)

  // At dusk, that's the tally that the forecast and the review are about.
  claim if @phase() == :finished { result == tally_of(@branch, @bridges) }

  // Nothing is gathered before the last release, or by a colony that's all bridge.
  claim if @bridges.size < @branch.gaps.size or carriers == 0 { result == 0 }

  food_gathered(@walkers.size, @trail.length, marched: @foraged)
}

// Moves every walker on by a stride, and returns the ones that joined the bridge instead.
pub fn Game.march(edit self, stride: Size, is_holding: Bool) -> List<Ant> {
  claim never panics
  claim if is_holding and old @phase() == :building {
    passage = @trail.passage(@branch, @bridges.size)
    result == (old @walkers).filter(ant => ant.reaches(@trail, passage, stride))
  } else {
    result.is_empty()
  }

  // The ants that join are the ones that stop walking.
  claim ids(@walkers) == ids((old @walkers).filter(ant => not result.has(ant)))
  claim every recruit in result {
    every walker in @walkers { walker.id != recruit.id }
  }

  // The rest go forward by the stride, give or take half of it, so none backs up or sprints.
  spec staying = (old @walkers).filter(ant => not result.has(ant))
  claim every rank, ant in @walkers {
    ant.has_gone(staying[rank], @trail, stride - stride / 2, stride + stride / 2)
  }

  claim @recruits == old @recruits + result.size
  claim @branch == old @branch and @bridges == old @bridges and @trail == old @trail
  claim @finished_with == old @finished_with

  // The day passes as the ants walk. Food is never lost, and none comes in after dusk.
  claim if old @phase() != :building { @foraged == min(old @foraged + stride, day_march) }
  claim @food() >= old @food()
  claim if old @phase() == :finished { @food() == old @food() }

  var joining = List<Ant>()
  if @phase() != :building {
    @foraged = min(@foraged + stride, day_march)
  } else if is_holding {
    gap = @trail.passage(@branch, @bridges.size)
    joining = @walkers.filter(ant => ant.reaches(@trail, gap, stride))
    @walkers = @walkers.filter(ant => not ant.reaches(@trail, gap, stride))
    @recruits += joining.size
    if joining.last() is some(latest) { @last_recruit = latest.id }
  }

  @walkers = @walkers.map(ant => ant.advanced(@trail, stride))
  if not is_holding and not @bridges.is_empty() { @walkers = spread_out(@walkers, @trail, stride) }
  joining
}

// Fixes the current bridge as it is, even if it's too short or has no ants, and moves on a gap.
pub fn Game.release(edit self) {
  claim never panics
  claim if old @phase() == :building {
    @bridges == old @bridges + [old @recruits]
      and @recruits == 0
      and @finished_with == old @finished_with + [old @recruits]
  } else {
    identical(self, old self)
  }

  claim @branch == old @branch and @foraged == old @foraged and ids(@walkers) == ids(old @walkers)

  if @phase() != :building { return }
  @bridges.push(@recruits)
  @finished_with.push(@recruits)
  @recruits = 0
  shorter = shortest_trail(@branch, @bridges)
  @walkers = @walkers.map(ant => ant.rerouted(@branch, @trail, shorter))
  @trail = shorter
}

pub fn Game.can_send_back(self) -> Bool {
  claim never panics

  // It's offered until an ant joins the next bridge, a gap is skipped, it's used, or dusk comes.
  spec place = @bridges.size - 1
  claim result
    == (place >= 0
      and 0 < @finished_with[place] == @bridges[place]
      and @recruits == 0
      and @foraged < day_march)

  @recruits == 0 and @phase() != :finished and can_spare_one(@bridges, @finished_with)
}

// Takes the latest ant out of the bridge that was finished last, and returns it as it sets off for
// the food from the far side of that gap. Any foraging starts afresh.
pub fn Game.send_back(edit self) -> Ant {
  require @can_send_back()
  claim never panics

  // That bridge is one ant smaller, no other changes, and the current gap is the same.
  spec place = (old @bridges).size - 1
  claim @bridges.size == place + 1 and @bridges[..place] == (old @bridges)[..place]
  claim @bridges[place] == (old @bridges)[place] - 1 and @finished_with == old @finished_with
  claim @branch == old @branch and @recruits == 0 and @foraged == 0 and not @can_send_back()

  // The ant walks again, beside all those that were walking.
  claim @walkers.has(result) and not ids(old @walkers).has(result.id)
  claim every walker in old @walkers { ids(@walkers).has(walker.id) }

  id = @last_recruit.take() else panic("a bridge has a last recruit")
  last = @bridges.size - 1
  @bridges[last] -= 1
  @foraged = 0
  trail = shortest_trail(@branch, @bridges)
  @walkers = @walkers.map(ant => ant.rerouted(@branch, @trail, trail))
  returning = Ant { id, position: trail.passage(@branch, last).leaves }
  fall_in(edit @walkers, returning, trail)
  @trail = trail
  returning
}

// Sending one back, after any wait, leaves a game as if the player had let go one ant sooner. It
// has the same bridges, as many walkers and as long a trail, and gathers the same food all day.
pub proof fn same_as_letting_go_sooner(late: Game, sooner: Game, wait: Size, stride: Size) {
  require late.phase() == :building and late.recruits == sooner.recruits + 1
  require late.branch == sooner.branch and late.bridges == sooner.bridges and wait < day_march

  spec corrected = let_go_and_send_back(late, wait, stride)
  spec exact = let_go(sooner, stride)
  claim corrected.bridges == exact.bridges and corrected.walkers.size == exact.walkers.size
  claim corrected.trail.length == exact.trail.length and corrected.food() == exact.food()
}

fn let_go(take game: Game, stride: Size) -> Game {
  game.release()
  _ = game.march(stride, false)
  game
}

fn let_go_and_send_back(take game: Game, wait: Size, stride: Size) -> Game {
  game.release()
  _ = game.march(wait, false)
  if game.can_send_back() { _ = game.send_back() }
  _ = game.march(stride, false)
  game
}
