// The one migration that the browser keeps. It has its own slot, so that a bad one costs no stars.
import storage
import ./rules/log { Entry, MigrationLog, Outcome, enter, later_of }
import ./rules/migration { Migration, Number, last_number }

const nothing: MigrationLog? = none

live slot = storage.slot("migration", nothing)

// Whether `entry` may replace a saved migration that's under way. The game waits for the answer.
pub data Question { saved: Migration, entry: Entry }
pub var question: Question? = none

pub fn saved() -> Migration? {
  @slot.read_again()
  @slot.value?.replay()
}

// Brings a migration up to date with any of its days that are saved.
pub fn latest(own: Migration) -> Migration { later_of(own, saved()) }

// This goes by what's saved at this moment, which another window may have changed. If the entry
// is withheld, the player is asked about it.
pub fn record(entry: Entry, agreed: Migration?) -> Outcome {
  outcome = @slot.change(it => enter(edit it, entry, agreed))
  if outcome is :withheld(under_way) { @question = Question { saved: under_way, entry } }
  outcome
}

pub fn close_question() -> Question? { @question.take() }

pub fn draw_number(other_than: Number? = none) -> Number {
  loop {
    number = 1 + Random.below(last_number)
    if number != other_than { return number }
  }
}
