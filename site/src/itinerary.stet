// How far a migration has got, and what today's bridges will cost it.
import ./play
import ./rules/migration { days_of_march, staying_behind }

pub view Itinerary() {
  live staying = staying_behind(play.game.bridge_ants())

  migration = play.migration else return
  day = play.today(migration)

  <section class="itinerary" aria-label="The migration so far">
    <p><strong>"Day {day} of {days_of_march}"</strong></p>
    <p>"Migration {migration.number}"</p>
    if play.phase != :finished {
      <p><b>"{migration.first_days(day - 1).score().with_commas()} mg"</b>" from earlier days"</p>
      <p class="staying"><b>{@staying.with_commas()}</b>" would stay behind"</p>
    }
  </section>
}
