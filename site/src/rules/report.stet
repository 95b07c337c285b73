// Looks back at the days of a migration, to say what each one cost.
import ./migration { Day, Migration, Number, days_of_march }
import ./outlook { Outlook }
import ./review { Review }

// `costless` has bridges that would have cost nothing on that day.
pub data DayReport { day: Day, cost: Int, costless: List<Size> }

// Once the migration is over, `verdict` has its score and its stars.
pub data Report { days: List<DayReport>, verdict: Review? }

pub fn report_on(migration: Migration, outlook: Outlook) -> Report {
  require outlook.number == migration.number

  var days = List<DayReport>()
  var at_dawn = outlook.best_finish(Migration(migration.number))
  best = at_dawn.score()
  for i, day in migration.days {
    at_dusk = outlook.best_finish(migration.first_days(i + 1))
    cost = at_dawn.score() - at_dusk.score()
    days.push(DayReport { day, cost, costless: at_dawn.days[i].bridges })
    at_dawn = at_dusk
  }

  if not migration.is_over() { return Report { days, verdict: none } }
  unbridged = without_bridges(migration.number).score()
  Report { days, verdict: Review { food: migration.score(), unbridged, best, gaps: [] } }
}

fn without_bridges(number: Number) -> Migration {
  var migration = Migration(number)
  for _ in 0..days_of_march {
    migration.add_day(migration.next_branch().gaps.map(_ => Size(0)))
  }

  migration
}
