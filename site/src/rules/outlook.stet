// Works out how a migration is best finished, from any dawn and with any colony.
import ./forecast { Shortcut, shortcuts }
import ./harvest { food_gathered }
import ./migration {
  Migration, Number, branch_on, days_of_march, hatched_by, largest_colony, staying_behind,
}

// One day's choices. `later[n]` is the most that the days after it can gather, starting with n
// ants.
data Prospect { choices: List<Shortcut>, later: List<Int> }

pub type Outlook { pub readonly number: Number, prospects: List<Prospect> }

// Each day's choice depends on the days after it, so this works back from the last.
pub fn Outlook.new(number: Number) -> Outlook {
  var prospects = List<Prospect>()
  for done in reverse 0..days_of_march {
    colonies = largest_colony(done + 1) + 1
    later = match prospects.first() {
      some(next) => List.filled_by(colonies, colony => next.worth(next.best_choice(colony), colony))
      none => List.filled(colonies, 0)
    }

    choices = shortcuts(branch_on(number, done + 1, largest_colony(done)))
    prospects.insert(0, Prospect { choices, later })
  }

  Outlook { number, prospects }
}

// The food of this day and all the later ones, if those are played perfectly.
fn Prospect.worth(self, choice: Shortcut, colony: Int) -> Int {
  food = food_gathered(colony - choice.ants, choice.length)
  food + @later[colony - staying_behind(choice.ants) + hatched_by(food)]
}

fn Prospect.best_choice(self, colony: Int) -> read Shortcut {
  var best = 0, most = @worth(@choices[0], colony)
  for i, choice in @choices {
    if choice.ants > colony { continue }
    worth = @worth(choice, colony)
    if worth > most { (best, most) = (i, worth) }
  }

  @choices[best]
}

pub fn Outlook.best_finish(self, so_far: Migration) -> Migration {
  require so_far.number == @number

  var finish = so_far
  for done in so_far.days.size..days_of_march {
    finish.add_day(@prospects[done].best_choice(finish.colony()).bridges)
  }

  finish
}
