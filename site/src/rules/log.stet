// What's kept of a migration between visits. It's just the player's choices, and the rest is worked
// out again from those, so a log can't claim food or ants that the rules wouldn't give.
import json { Json }
import ./migration { Migration, Number }

// `days` has the sizes of each day's bridges. Only this module can make a log, so that whatever is
// saved has gone through `overwrite`.
pub type MigrationLog { number: Number, days: List<List<Size>> }
pub MigrationLog is Json

fn log_of(migration: Migration) -> MigrationLog {
  claim is_log_of(result, migration)

  MigrationLog { number: migration.number, days: migration.days.map(day => day.bridges) }
}

spec fn is_log_of(log: MigrationLog, migration: Migration) -> Bool {
  log.number == migration.number
    and log.days.size == migration.days.size
    and every i, day in migration.days { day.bridges == log.days[i] }
}

// Returns none if no migration could have gone that way.
pub fn MigrationLog.replay(self) -> Migration? {
  claim never panics
  claim if result is some(migration) { is_log_of(self, migration) }

  // Whichever migration was logged comes back exactly, with no day lost and none added.
  claim every migration: Migration {
    if is_log_of(self, migration) { result == migration }
  }

  var so_far = Migration(@number)
  for done, bridges in @days {
    invariant so_far.number == @number and so_far.days.size == done
    invariant every migration: Migration {
      if is_log_of(self, migration) { migration.continues(so_far) }
    }

    so_far = try so_far.with_day(bridges)
  }

  so_far
}

// Which stands, of a window's own migration and the saved one, which another window may have
// played.
pub fn later_of(own: Migration, saved: Migration?) -> Migration {
  claim result.number == own.number and (result == own or saved == result)

  // No saved day of this migration is ever lost, or played again.
  claim if saved is some(other) and other.number == own.number { result.continues(other) }

  // The window's own days stand unless that would happen.
  claim if saved is none { result == own }
  claim if saved is some(other) and (other.number != own.number or own.continues(other)) {
    result == own
  }

  other = saved else return own
  if other.number == own.number and not own.continues(other) { other } else { own }
}

// The same, once a window has corrected the last day of `counted`, which it had saved.
fn after_correction(counted: Migration, corrected: Migration, saved: Migration?) -> Migration {
  claim result.number == corrected.number and (result == corrected or saved == result)

  // The correction stands, unless that would lose a day that another window has saved.
  claim if saved == counted { result == corrected } else { result == later_of(corrected, saved) }
  claim if saved is some(other) and other.number == corrected.number and other != counted {
    result.continues(other)
  }

  if saved == counted { corrected } else { later_of(corrected, saved) }
}

// What a window wants saved.
pub type Entry = first_dawn(Number) | day(Migration) | correction(Correction)

pub data Correction { counted: Migration, corrected: Migration }
  where corrected.number == counted.number and corrected.days.size == counted.days.size

// An entry is withheld if it would replace a migration that the player has to be asked about.
pub type Outcome = saved(Migration) | withheld(under_way: Migration)

// The window's own migration, with the entry made.
pub fn Entry.migration(self) -> Migration {
  match self {
    :first_dawn(number) => Migration(number)
    :day(dusk) => dusk
    :correction(correction) => correction.corrected
  }
}

// Which migration stands once the entry is saved.
fn Entry.settled_with(self, saved: Migration?) -> Migration {
  match self {
    :first_dawn(number) => Migration(number)
    :day(dusk) => later_of(dusk, saved)
    :correction(correction) => after_correction(correction.counted, correction.corrected, saved)
  }
}

// `agreed` is the saved migration that the player has just agreed to replace, as it was then.
pub fn enter(edit log: MigrationLog?, entry: Entry, agreed: Migration?) -> Outcome {
  spec before = (old log)?.replay()

  // Nothing changes until the player answers, and they're asked about just what would be lost.
  claim if result is :withheld(asked) {
    log == old log and before == asked and not spares(before, entry.settled_with(before), agreed)
  }

  claim if result is :saved(kept) {
    kept == entry.settled_with(before) and log is some(written) and is_log_of(written, kept)
  }

  // Short of a fresh start, the only saved day of the same migration that can change is the one
  // that this window counted and is now correcting.
  claim if result is :saved(kept) and before is some(earlier) and entry is not :first_dawn(_) {
    kept.number != earlier.number
      or kept.continues(earlier)
      or (entry is :correction(correction) and correction.counted == earlier)
  }

  saved = log?.replay()
  if saved is some(other) and other.is_under_way() and saved != agreed {
    if entry is :first_dawn(_) or entry.migration().number != other.number {
      return :withheld(other)
    }
  }

  kept = entry.settled_with(saved)
  overwrite(edit log, kept, agreed)
  :saved(kept)
}

fn overwrite(edit log: MigrationLog?, next: Migration, agreed: Migration?) {
  proved require spares(log?.replay(), next, agreed)
  claim log is some(written) and is_log_of(written, next)

  log = log_of(next)
}

// A migration that has one to four days saved is still there afterward, with no fewer, unless the
// player agreed to lose exactly those days.
spec fn spares(saved: Migration?, next: Migration, agreed: Migration?) -> Bool {
  if saved is some(earlier) and 1 <= earlier.days.size <= 4 and agreed != earlier {
    next.number == earlier.number and next.days.size >= earlier.days.size
  }
}
