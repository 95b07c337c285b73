// Looks back at the days of a migration, to say what each one cost.
import ./migration { Day, Migration, Number, days_of_march, is_best_finish }
import ./outlook { Outlook }
import ./review { Score }

// `costless` has bridges that would have cost nothing on that day.
pub data DayReport { day: Day, cost: Int, costless: List<Size> }

// There's a verdict once the migration is over.
pub data Report { days: List<DayReport>, verdict: Score? }

pub fn report_on(migration: Migration, outlook: Outlook) -> Report {
  require outlook.number == migration.number
  claim result.days.size == migration.days.size
  claim every i, entry in result.days {
    entry.day == migration.days[i]
      and entry.is_fair(migration.first_days(i), migration.first_days(i + 1))
  }

  claim (result.verdict is not none) == migration.is_over()
  claim if result.verdict is some(verdict) { is_verdict_on(migration, verdict) }

  // No day has a cost below zero, no score is above the best, and the costs add up to the
  // shortfall.
  claim every entry in result.days { entry.cost >= 0 }
  claim if result.verdict is some(verdict) {
    verdict.food <= verdict.best
      and result.days.sum(entry => entry.cost) == verdict.best - verdict.food
  }

  var days = List<DayReport>()
  var at_dawn = outlook.best_finish(Migration(migration.number))
  spec perfect = at_dawn
  best = at_dawn.score()
  for i, day in migration.days {
    invariant days.size == i and is_best_finish(at_dawn, migration.first_days(i))
    invariant days.sum(entry => entry.cost) == best - at_dawn.score()

    at_dusk = outlook.best_finish(migration.first_days(i + 1))
    cost = at_dawn.score() - at_dusk.score()
    days.push(DayReport { day, cost, costless: at_dawn.days[i].bridges })
    at_dawn = at_dusk
  }

  if not migration.is_over() { return Report { days, verdict: none } }
  unbridged = without_bridges(migration.number).score()
  Report { days, verdict: Score { food: migration.score(), unbridged, best } }
}

// The cost is the best score that was possible at dawn, less the best at dusk. The bridges that are
// shown are those of a finish that reaches the first.
pub spec fn DayReport.is_fair(self, dawn: Migration, dusk: Migration) -> Bool {
  any before: Migration {
    is_best_finish(before, dawn)
      and before.days.get(dawn.days.size)?.bridges == @costless
      and any after: Migration {
        is_best_finish(after, dusk) and @cost == before.score() - after.score()
      }
  }
}

// It has the migration's score, the best that any play gets, and the score with no bridges.
pub spec fn is_verdict_on(migration: Migration, verdict: Score) -> Bool {
  verdict.food == migration.score()
    and (any best: Migration {
      is_best_finish(best, Migration(migration.number)) and best.score() == verdict.best
    })
    and any idle: Migration {
      is_idle(idle, migration.number) and idle.is_over() and idle.score() == verdict.unbridged
    }
}

spec fn is_idle(migration: Migration, number: Number) -> Bool {
  migration.number == number and every day in migration.days { day.bridges.sum() == 0 }
}

fn without_bridges(number: Number) -> Migration {
  claim is_idle(result, number) and result.is_over()

  var migration = Migration(number)
  for done in 0..days_of_march {
    invariant migration.days.size == done and is_idle(migration, number)

    migration.add_day(migration.next_branch().gaps.map(_ => Size(0)))
  }

  migration
}
