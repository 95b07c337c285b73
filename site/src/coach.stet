// A line of advice over the picture.
import ./course { Course }
import ./holding
import ./play
import ./rules/game { Game }
import ./rules/levels { Light }
import ./rules/payoff { Mood, Payoff }

pub view Coach() {
  <p class="coach" role="status">{advice()}</p>
}

fn advice() -> Text {
  if play.game.walkers.is_empty() {
    return "The whole colony is bridge. Nobody is left to carry food."
  }

  if play.summary is some(:review(review)) {
    return "You won {review.score.percent()}% of what bridges could add. Rings mark where to stop."
  }

  if play.summary is some(:report(_)) {
    return "A day's cost is how much it took off the best score that's still possible."
  }

  if holding.has_tried_gap and play.game.recruits == 0 {
    return "Keep the button down to build, or skip this gap."
  }

  if holding.is_on {
    return while_building(play.payoff, play.forecasts, is_migrating: play.migration is not none)
  }

  if play.game.recruits > 0 {
    return "Hold again to carry on with this bridge, or finish it here."
  }

  about_last_bridge(play.game)
    else play.detour.map(explanation)
    else introduction(play.course, play.light)
}

table explanation(detour: play.Detour) -> Text {
  :bad_link  => "There's no migration with that number."
  :overtaken => "That day had already counted in another window, so the migration goes on from there."
}

table introduction(course: Course, light: Light) -> Text {
  :level(:first_crack)    | _      => "Hold to turn marching ants into a bridge. It shortens the trail, but its ants carry no food."
  :level(:switchback)     | _      => "Letting go finishes one bridge, and moves you on to the next gap."
  :level(:false_economy)  | _      => "Not every gap is worth a bridge."
  :level(:lightning_scar) | _      => "A narrow gap is cheap to bridge, and quick to overshoot."
  :level(:moonrise)       | _      => "There's no forecast at night. Go by eye, and leave some work for the second bridge."
  :level(:long_night)     | _      => "Five gaps in the dark. Does every one of them need a bridge?"
  :level(:wild)           | _      => "No colony has crossed this branch before."
  :migration              | :day   => "A third of today's bridge ants will stay behind, and every 100 mg hatches an ant."
  :migration              | :night => "The colony marches by night, with no forecast. Go by eye."
}

fn while_building(latest: Payoff?, forecasts: [Int], is_migrating: Bool = false) -> Text {
  if latest?.behind_skipping(forecasts) is some(milligrams) {
    return "This bridge is still {milligrams.with_commas()} mg behind skipping the gap."
  }

  match latest {
    none | some(:short_by(_)) => "Keep holding. The bridge has to reach across."
    some(payoff) => about_latest_ant(payoff.mood(), is_migrating)
  }
}

table about_latest_ant(mood: Mood, is_migrating: Bool) -> Text {
  :paying  | true  => "Each new ant still adds to today's food."
  :paying  | false => "Each new ant is still paying off."
  :fading  | _     => "The gains are nearly gone."
  :costing | _     => "That ant cost more than it saved."
  :neutral | _     => "The dotted line is the trail you'd get by letting go."
}

fn about_last_bridge(game: Game) -> Text? {
  ants = try game.bridges.last()
  place = game.bridges.size - 1

  if ants == 0 { return "No ants joined, so that gap has no bridge." }
  if game.trail.uses_bridge(place) { return "The column takes your bridge of {ants} ants." }
  missing = game.branch.gaps[place].ants_to_span() - ants
  if missing > 0 {
    return "That bridge is {missing.with_noun("ant")} short, so nobody can cross it."
  }

  "That bridge is out of the way, so the column ignores it."
}
