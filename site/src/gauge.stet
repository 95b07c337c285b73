// Shows whether recruits are still paying off.
import ./hill { Hill }
import ./play
import ./rules/payoff { length_with }
import ./rules/point { in_paces }

pub view Gauge() {
  <section class="gauge" class.migrating={play.migration is not none}>
    if play.light == :day { <Forecast/> } else { <InTheDark/> }
  </section>
}

view Forecast() {
  live is_migrating = play.migration is not none

  latest = play.forecasts.last() else return

  <p tabindex="0" data-tip="The final tally if you let go now, and judge any later gaps perfectly">
    if @is_migrating { "Today's forecast " } else { "Forecast " }
    <b>"{latest.with_commas()} mg"</b>
  </p>
  <LastAnt/>
  if play.phase == :building and play.payoff is none {
    <small>
      if @is_migrating { "Stopping early saves ants" } else { "Let go when it peaks" }
    </small>
  }
  <div><Hill forecasts={play.forecasts} built={play.forecasts.size - 1} room={26}/></div>
}

view InTheDark() {
  <p><b>"No forecast"</b></p>
  <LastAnt/>
  if play.phase == :building {
    walkers = play.game.walkers.size.with_noun("walker")
    <div class="offer">
      "Let go now for " <strong>{walkers}</strong> " on a trail of "
      <strong>"{promised_paces().with_commas()} paces"</strong> "."
    </div>
  }
}

fn promised_paces() -> Int { in_paces(length_with(play.game, play.game.recruits)) }

view LastAnt() {
  if play.payoff is some(payoff) {
    <p class="payoff {payoff.mood().name}">{payoff.label()}</p>
  }
}
