// Takes the player through a migration, in step with the one that's saved.
import ./logbook
import ./lookahead
import ./play
import ./progress
import ./rules/log { Correction, Entry }
import ./rules/migration { Migration, Number }

pub fn resume_saved() {
  saved = logbook.saved() else return start_afresh(logbook.draw_number())
  play.open_migration(saved)
}

// Goes on from the last day that has counted, in this window or another. It saves nothing.
pub fn resume(own: Migration) { play.open_migration(logbook.latest(own)) }

// Replaces the saved migration with this one, at its first dawn.
pub fn start_afresh(number: Number, agreed: Migration? = none) {
  if logbook.record(:first_dawn(number), agreed) is :saved(kept) { play.open_migration(kept) }
}

// The day that's being played, which follows those of `dawn`, has had these bridges.
pub fn count_day(dawn: Migration, bridges: [Size]) {
  dusk = dawn.with_day(bridges) else panic("the game isn't the migration's next day")
  save_day(:day(dusk))
}

// The last day of `counted` has these bridges after all.
pub fn correct_day(counted: Migration, bridges: [Size]) {
  corrected = counted.with_last_day(bridges) else panic("the game isn't the migration's last day")
  save_day(:correction(Correction { counted, corrected }))
}

fn save_day(entry: Entry, agreed: Migration? = none) {
  own = entry.migration()
  match logbook.record(entry, agreed) {
    :saved(kept) if kept == own => go_on_with(own)

    // Another window has saved days that this one lacks, and those stand.
    :saved(kept) => play.open_migration(kept, detour: :overtaken)

    // The stars don't wait for an answer, since they're kept either way.
    :withheld(_) => go_on_with(own)
  }
}

fn go_on_with(own: Migration) {
  play.update_migration(own)
  if own.is_over() and lookahead.report(own).verdict is some(verdict) {
    progress.record(:migration, verdict.stars())
  }
}

pub fn answer_replace() {
  asked = logbook.close_question() else return
  match asked.entry {
    :first_dawn(number) => start_afresh(number, agreed: asked.saved)
    :day(_) | :correction(_) => save_day(asked.entry, agreed: asked.saved)
  }
}

// A day that can't be saved is dropped. A fresh start that's called off leaves the game as it was.
pub fn answer_keep() {
  asked = logbook.close_question() else return
  if asked.entry is not :first_dawn(_) { play.open_migration(logbook.saved() else asked.saved) }
}

task look_ahead {
  restart on play.migration?.number

  if play.migration?.number is some(number) { await lookahead.prepare(number) }
}
