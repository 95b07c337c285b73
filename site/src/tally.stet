// The food coming in, while the day passes.
import ./play
import ./rules/harvest { day_march }

pub view Tally() {
  <section class="tally">
    <p class="food">"{play.game.food().with_commas()} mg"</p>
    <progress aria-label="The day so far" value={play.game.foraged} max={day_march}></progress>
    <small>"of fig carried home"</small>
  </section>
}
