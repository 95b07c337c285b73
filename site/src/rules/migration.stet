// One colony's march over five wild branches, in which each day's bridges cost ants for the next.
import ./branch { Branch, Colony }
import ./forecast { is_plan, tally_of }
import ./harvest { days_food, food_gathered }
import ./levels { Light, wild_branch }
import ./point { pace }
import ./review { Food }
import ./trail { length_is_limited, shortest_trail }

pub const days_of_march = 5

// No wild branch is shorter than this, from the nest to the food.
pub const shortest_march = 1_000 * pace

pub const last_number = 99_999
pub type Number = Int where 1 <= it <= last_number

// A day that has counted. `colony` is the one that it had at dawn.
pub data Day { colony: Colony, bridges: List<Size>, bridge_ants: Colony, food: Food }

pub fn staying_behind(bridge_ants: Int) -> Int { bridge_ants / 3 }

pub fn hatched_by(food: Int) -> Int { food / 100 }

pub fn Day.left_behind(self) -> Int { staying_behind(@bridge_ants) }

pub fn Day.hatched(self) -> Int { hatched_by(@food) }

pub fn Day.next_colony(self) -> Int {
  claim result == @colony - @bridge_ants / 3 + @food / 100

  @colony - @left_behind() + @hatched()
}

// Days are numbered from 1.
pub fn branch_on(number: Number, day: Int, colony: Colony) -> Branch {
  require 1 <= day <= days_of_march
  claim never panics
  claim terminates
  claim result.colony == colony and result.food.x - result.nest.x >= shortest_march

  Branch { ..wild_branch(10 * number + day), colony }
}

pub table light_on(day: Int) -> Light {
  3 or 5 => :night
  else   => :day
}

// No trail is so short that a colony grows by more than a fifth in a day.
pub table largest_colony(days_done: Int) -> Colony {
  0    => 240
  1    => 288
  2    => 345
  3    => 414
  4    => 496
  else => 595
}

pub proof fn growth_is_limited(walkers: Int, length: Int) {
  require walkers >= 0 and length >= shortest_march
  claim 0 <= days_food(walkers, length) <= 20 * walkers
}

// No trail is shorter than a straight line.
pub proof fn trail_is_long(branch: Branch, bridges: [Size]) {
  claim shortest_trail(branch, bridges).length >= branch.food.x - branch.nest.x

  length_is_limited(branch, branch.open_stops(bridges), shortest_trail(branch, bridges).stops)
}

pub type Migration { pub readonly number: Number, pub readonly days: List<Day> = [] }
  claim @days.size <= days_of_march
  // Each dawn's colony is yesterday's, less those left behind, plus those hatched.
  claim if @days.first() is some(first) { first.colony == 240 }
  claim every i in 1..@days.size { @days[i].colony == @days[i - 1].next_colony() }
  // Each day's food is the tally of its bridges, on that day's branch.
  claim every i, day in @days { day.is_played_on(branch_on(@number, i + 1, day.colony)) }
  // However it's played, the colony never dies out, or outgrows the tables in outlook.stet.
  claim every i, day in @days { 0 < day.next_colony() <= largest_colony(i + 1) }

pub spec fn Day.is_played_on(self, branch: Branch) -> Bool {
  is_plan(branch, [], @bridges)
    and @bridge_ants == @bridges.sum()
    and @food == tally_of(branch, @bridges)
}

pub fn Migration.new(number: Number) -> Migration {
  claim result.number == number and result.days.is_empty()

  Migration { number }
}

pub fn Migration.is_over(self) -> Bool { @days.size == days_of_march }

pub fn Migration.is_under_way(self) -> Bool { not @days.is_empty() and not @is_over() }

pub fn Migration.score(self) -> Int { @days.sum(day => Int(day.food)) }

// The colony at the next dawn.
pub fn Migration.colony(self) -> Colony {
  claim never panics
  claim 0 < result <= largest_colony(@days.size)

  if @days.last() is some(day) { day.next_colony() } else { 240 }
}

pub fn Migration.next_branch(self) -> Branch {
  require not @is_over()
  claim never panics

  branch_on(@number, @days.size + 1, @colony())
}

// Counts a day on which these bridges were built.
pub fn Migration.add_day(edit self, take bridges: List<Size>) {
  proved require not @is_over() and is_plan(@next_branch(), [], bridges)
  claim never panics

  // The day is counted once, and no earlier one changes.
  claim @number == old @number and @days.size == old @days.size + 1
  claim @days[..@days.size - 1] == old @days and @days[@days.size - 1].bridges == old bridges

  branch = @next_branch()
  (bridge_ants, length) = (bridges.sum(), shortest_trail(branch, bridges).length)
  proof trail_is_long(branch, bridges)
  proof growth_is_limited(branch.colony - bridge_ants, length)
  food = food_gathered(branch.colony - bridge_ants, length)
  @days.push(Day { colony: branch.colony, bridges, bridge_ants, food })
}

// The same, unless there's no day left, or the colony couldn't have built them.
pub fn Migration.with_day(self, bridges: [Size]) -> Migration? {
  claim never panics
  claim (result is not none) == (not @is_over() and is_plan(@next_branch(), [], bridges))
  claim if result is some(later) {
    later.continues(self)
      and later.days.size == @days.size + 1
      and later.days[@days.size].bridges == bridges
  }

  if @is_over() or bridges.size != @next_branch().gaps.size { return none }
  if bridges.sum() > @colony() { return none }
  var later = copy self
  later.add_day(bridges)
  later
}

// The migration with these bridges on its latest day, unless the colony couldn't have built them.
pub fn Migration.with_last_day(self, bridges: [Size]) -> Migration? {
  require not @days.is_empty()
  claim never panics
  claim (result is not none) == is_plan(@last_branch(), [], bridges)

  // No day is lost or added, and no earlier one changes.
  spec last = @days.size - 1
  claim if result is some(corrected) {
    corrected.number == @number
      and corrected.days.size == @days.size
      and corrected.days[..last] == @days[..last]
      and corrected.days[last].bridges == bridges
  }

  @first_days(@days.size - 1).with_day(bridges)
}

// The branch of the latest day that has counted.
pub fn Migration.last_branch(self) -> Branch {
  require not @days.is_empty()
  claim never panics

  branch_on(@number, @days.size, @days[@days.size - 1].colony)
}

// The migration as it was when this many days had counted.
pub fn Migration.first_days(self, count: Int) -> Migration {
  require 0 <= count <= @days.size
  claim never panics
  claim result.number == @number and result.days == @days[..count]

  Migration { number: @number, days: @days[..count] }
}

// Whether this is the same migration as `earlier`, and has all of its days.
pub fn Migration.continues(self, earlier: Migration) -> Bool {
  @number == earlier.number
    and earlier.days.size <= @days.size
    and @days[..earlier.days.size] == earlier.days
}

// `finish` plays out the rest of `so_far`, and no other way of doing so scores more.
pub spec fn is_best_finish(finish: Migration, so_far: Migration) -> Bool {
  finish.is_over() and finish.continues(so_far) and every other: Migration {
    if other.is_over() and other.continues(so_far) { other.score() <= finish.score() }
  }
}
