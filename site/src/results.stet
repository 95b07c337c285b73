// The final tally, and a look back at each gap.
import ./hill { Hill }
import ./moves
import ./play
import ./rules/levels { level_after }
import ./rules/review { GapReview, Review, Score }
import ./stars { StarRow }

pub view Results(review: Review) {
  <section class="results" aria-label="Results">
    <ScoreCard score={review.score}/>
    <ol>
      for place, gap in review.gaps key place { <GapCard number={place + 1} gap={gap}/> }
    </ol>
    <WhatNext is_won={review.score.stars() > 0}/>
  </section>
}

// `period` is what the food was gathered over.
pub view ScoreCard(score: Score, period: Str = "day") {
  <div class="score">
    <h2>{headline(score, period)} <StarRow earned={score.stars()}/></h2>
    <p class="food">"{score.food.with_commas()} mg"</p>
    <p class="compared">{comparison(score)}</p>
    <p class="compared">"The best possible is {score.best.with_commas()} mg."</p>
  </div>
}

view GapCard(number: Int, gap: GapReview) {
  <li>
    <h3>"Gap {number}: {gap.built.with_noun("ant")}"</h3>
    <Hill forecasts={gap.forecasts} built={gap.built} ideal={gap.ideal} width={170.0}/>
    <p class.ideal={gap.food_lost == 0}>{verdict(gap)}</p>
    if gap.food_lost > 0 { <p class="lost">"−{gap.food_lost.with_commas()} mg"</p> }
  </li>
}

view WhatNext(is_won: Bool) {
  :level(level) = play.setting else return

  <div class="next">
    <button
      class.primary={is_won}
      autofocus={is_won}
      on.click={moves.choose(:level(level_after(level)))}
    >
      if level == :wild { "Grow another" } else { "Next branch" }
    </button>
    <button class.primary={not is_won} autofocus={not is_won} on.click={moves.start_over()}>
      "Try again"
    </button>
  </div>
}

fn headline(score: Score, period: Str) -> Text {
  if score.percent() == 100 { return "Perfect!" }
  ["A lean {period}", "A fair haul", "Well judged", "A feast"][score.stars()]
}

fn comparison(score: Score) -> Text {
  gain = score.food - score.unbridged
  if gain == 0 { return "The same as with no bridges." }
  "{gain.abs().with_commas()} mg {if gain > 0 { "more" } else { "less" }} than with no bridges."
}

fn verdict(gap: GapReview) -> Text {
  if gap.built == gap.ideal { return "Just right" }
  if gap.ideal == 0 { return "Best skipped" }
  if gap.built < gap.ideal { return "{gap.ideal - gap.built} too few" }
  "{gap.built - gap.ideal} too many"
}
