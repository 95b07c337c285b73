// Keeps the outlook for the migration that's being played.
import worker
import ./rules/migration { Migration, Number }
import ./rules/outlook { Outlook }
import ./rules/report { Report, report_on }

var known: Outlook? = none

// An outlook takes several frames to work out, so that's done on another thread while the day is
// played.
pub fn prepare(number: Number) {
  if @known?.number != number { @known = await worker.run(() => Outlook(number)) }
}

// Only a migration that's opened at its very end needs its outlook before that is ready.
pub fn report(migration: Migration) -> Report {
  if @known is some(outlook) and outlook.number == migration.number {
    return report_on(migration, outlook)
  }

  outlook = Outlook(migration.number)
  @known = outlook
  report_on(migration, outlook)
}
