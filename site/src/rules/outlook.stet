// Works out how a migration is best finished, from any dawn and with any colony.
import ./branch { Branch }
import ./forecast { is_plan }
import ./harvest { days_food, food_gathered }
import ./migration {
  Day, Migration, Number, branch_on, days_of_march, growth_is_limited, hatched_by, is_best_finish,
  largest_colony, shortest_march, staying_behind, trail_is_long,
}
import ./shortcut { Shortcut, are_unbeaten, has_match, shortcuts }
import ./trail { shortest_trail }

part proofs/outlook

// `choices[done]` has the bridges that are worth trying once that many days are done.
// `most[left][n]` is the most that a colony of n ants can gather if that many days are left.
pub type Outlook {
  pub readonly number: Number,
  choices: List<List<Shortcut>>,
  most: List<List<Int>>,
}
  claim @choices.size == days_of_march and @most.size == days_of_march + 1
  claim every done in 0..days_of_march { are_choices(@choices[done], @number, done) }
  claim is_worked_back(@choices, @most)

// Each day's choice depends on the days after it, so this works back from the last.
pub fn Outlook.new(number: Number) -> Outlook {
  claim result.number == number

  choices = List.filled_by(days_of_march, done => choices_after(number, done))
  var most: List<List<Int>> = [List.filled(largest_colony(days_of_march) + 1, 0)]
  for left in 0..days_of_march {
    invariant most.size == left + 1 and is_worked_back(choices, most)

    done = days_of_march - 1 - left
    most.push(most_from(choices[done], done, most[left]))
  }

  Outlook { number, choices, most }
}

fn choices_after(number: Number, done: Int) -> List<Shortcut> {
  proved require 0 <= done < days_of_march
  claim are_choices(result, number, done)

  branch = branch_on(number, done + 1, largest_colony(done))
  found = shortcuts(branch)
  proof shortcuts_are_usable(found, branch)
  found
}

// The most that each colony can gather from this day on, given the same for the day after.
fn most_from(choices: [Shortcut], done: Int, later: [Int]) -> List<Int> {
  proved require 0 <= done < days_of_march and are_usable(choices) and is_table(later, done + 1)
  claim is_table(result, done) and follows_from(result, choices, later)

  most = List.filled_by(largest_colony(done) + 1, colony => best_choice(choices, colony, later).1)
  proof more_ants_never_hurt(most, choices, later)
  most
}

// Returns the index of the choice that gathers most over this day and the rest, and how much that
// is.
fn best_choice(choices: [Shortcut], colony: Int, later: [Int]) -> (Int, Int) {
  proved require are_usable(choices) and has_room(later, colony)
  claim 0 <= result.0 < choices.size and choices[result.0].ants <= colony
  claim result.1 == worth(choices[result.0], colony, later)
  claim is_most(result.1, choices, colony, later)

  var best: (Int, Int)? = none
  for i, choice in choices {
    invariant every tried in choices[..i] {
      if tried.ants <= colony {
        best is some((_, most)) and worth(tried, colony, later) <= most
      }
    }

    if choice.ants > colony { continue }
    food = food_gathered(colony - choice.ants, choice.length)
    total = food + later[colony - staying_behind(choice.ants) + hatched_by(food)]
    if best is some((_, most)) and total <= most { continue }
    best = (i, total)
  }

  best else panic("building nothing is always a choice")
}

pub fn Outlook.best_finish(self, so_far: Migration) -> Migration {
  require so_far.number == @number
  claim is_best_finish(result, so_far)

  var finish = so_far
  for done in so_far.days.size..days_of_march {
    invariant finish.days.size == done and finish.continues(so_far)
    invariant @within_reach(finish) >= @within_reach(so_far)

    later = @most[days_of_march - 1 - done]
    (best, _) = best_choice(@choices[done], finish.colony(), later)
    spec dawn = finish
    finish.add_day(@choices[done][best].bridges)
    proof choice_is_kept_to(self, dawn, finish, @choices[done][best])
  }

  prove every other: Migration {
    if other.is_over() and other.continues(so_far) { other.score() <= finish.score() }
  } by {
    nothing_scores_more(self, so_far, other)
  }

  finish
}
