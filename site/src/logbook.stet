// The one migration that the browser keeps. It has its own slot, so that a bad one costs no stars.
import storage
import ./rules/log { MigrationLog, after_correction, later_of, log_of, overwrite }
import ./rules/migration { Migration, Number, last_number }

const nothing: MigrationLog? = none

live slot = storage.slot("migration", nothing)

pub fn saved() -> Migration? {
  @slot.read_again()
  @slot.value?.replay()
}

// Brings a migration up to date with any of its days that are saved.
pub fn latest(own: Migration) -> Migration { later_of(own, saved()) }

// Saves a day that has just counted, unless another window got there first. Returns what's saved.
pub fn record(own: Migration) -> Migration {
  @slot.change(it => {
    kept = later_of(own, it?.replay())
    overwrite(edit it, kept)
    kept
  })
}

// Saves a correction to that day, unless another window has gone on from it. Returns what's saved.
pub fn correct(counted: Migration, corrected: Migration) -> Migration {
  @slot.change(it => {
    kept = after_correction(counted, corrected, it?.replay())
    overwrite(edit it, kept)
    kept
  })
}

// Replaces the saved migration with this one's first dawn.
pub fn begin(number: Number) -> Migration {
  @slot.set(log_of(Migration(number)))
  Migration(number)
}

pub fn draw_number(other_than: Number? = none) -> Number {
  loop {
    number = 1 + Random.below(last_number)
    if number != other_than { return number }
  }
}
