// One colony's march over five wild branches, in which each day's bridges cost ants for the next.
import ./branch { Branch, Colony }
import ./forecast { is_plan, tally_of }
import ./harvest { food_gathered }
import ./levels { Light, wild_branch }
import ./review { Food }
import ./trail { shortest_trail }

pub const days_of_march = 5
const first_colony = 240

pub type Number = Int where 1 <= it <= 99_999

// A day that has counted. `colony` is the one that it had at dawn.
pub data Day { colony: Colony, bridges: List<Size>, food: Food } where bridges.sum() <= colony

pub fn staying_behind(bridge_ants: Int) -> Int { bridge_ants / 3 }

pub fn hatched_by(food: Int) -> Int { food / 100 }

pub fn Day.left_behind(self) -> Int { staying_behind(@bridges.sum()) }

pub fn Day.hatched(self) -> Int { hatched_by(@food) }

pub fn Day.next_colony(self) -> Int { @colony - @left_behind() + @hatched() }

// Days are numbered from 1.
pub fn branch_on(number: Number, day: Int, colony: Colony) -> Branch {
  require 1 <= day <= days_of_march
  claim never panics
  claim result == Branch { ..wild_branch(10 * number + day), colony }

  Branch { ..wild_branch(10 * number + day), colony }
}

pub table light_on(day: Int) -> Light {
  3 or 5 => :night
  else   => :day
}

// No trail is so short that a colony grows by more than a fifth in a day.
pub table largest_colony(days_done: Int) -> Colony {
  0    => 240
  1    => 288
  2    => 345
  3    => 414
  4    => 496
  else => 595
}

pub type Migration { pub readonly number: Number, pub readonly days: List<Day> = [] }
  claim @days.size <= days_of_march
  // Each dawn's colony is yesterday's, less those left behind, plus those hatched.
  claim if @days.first() is some(first) { first.colony == 240 }
  claim every i in 1..@days.size {
    yesterday = @days[i - 1]
    @days[i].colony == yesterday.colony - yesterday.bridges.sum() / 3 + yesterday.food / 100
  }
  // Each day's food is the tally of its bridges, on that day's branch.
  claim every i, day in @days { day.is_played_on(branch_on(@number, i + 1, day.colony)) }
  claim every i, day in @days { day.next_colony() <= largest_colony(i + 1) }

pub spec fn Day.is_played_on(self, branch: Branch) -> Bool {
  is_plan(branch, [], @bridges) and @food == tally_of(branch, @bridges)
}

pub fn Migration.new(number: Number) -> Migration {
  claim result.number == number and result.days.is_empty()

  Migration { number }
}

pub fn Migration.is_over(self) -> Bool { @days.size == days_of_march }

pub fn Migration.score(self) -> Int { @days.sum(day => Int(day.food)) }

// The colony at the next dawn.
pub fn Migration.colony(self) -> Colony {
  claim never panics
  claim result <= largest_colony(@days.size)

  if @days.last() is some(day) { day.next_colony() } else { first_colony }
}

pub fn Migration.next_branch(self) -> Branch {
  require not @is_over()
  claim never panics

  branch_on(@number, @days.size + 1, @colony())
}

// Counts a day on which these bridges were built.
pub fn Migration.add_day(edit self, take bridges: List<Size>) {
  proved require not @is_over() and bridges.size == @next_branch().gaps.size
  proved require bridges.sum() <= @colony()
  claim never panics

  // The day is counted once, and no earlier one changes.
  claim @number == old @number and @days.size == old @days.size + 1
  claim @days[..@days.size - 1] == old @days and @days[@days.size - 1].bridges == old bridges

  branch = @next_branch()
  food = food_gathered(branch.colony - bridges.sum(), shortest_trail(branch, bridges).length)
  @days.push(Day { colony: branch.colony, bridges, food })
}

// The migration as it was when this many days had counted.
pub fn Migration.first_days(self, count: Int) -> Migration {
  require 0 <= count <= @days.size
  claim never panics
  claim result.number == @number and result.days == @days[..count]

  Migration { number: @number, days: @days[..count] }
}

// Whether this is the same migration as `earlier`, and has all of its days.
pub fn Migration.continues(self, earlier: Migration) -> Bool {
  @number == earlier.number
    and earlier.days.size <= @days.size
    and @days[..earlier.days.size] == earlier.days
}
