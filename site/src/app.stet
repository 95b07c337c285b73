import widgets/tabs
import widgets/tooltips
import ./census { Census }
import ./coach { Coach }
import ./controls { Controls, press_key, release_key }
import ./gauge { Gauge }
import ./play
import ./results { Results }
import ./stage { Stage }
import ./tally { Tally }
import ./top_bar { TopBar }

view Page() {
  <main class="dark" on.keydown={press_key(event)} on.keyup={release_key(event)}>
    <TopBar/>
    <tabs.Panel id="branches" class="game">
      <div class="stage"><Stage/><Coach/></div>
      if play.review is some(review) { <Results review={review}/> } else { <Deck/> }
    </tabs.Panel>
    <tooltips.Tooltips/>
  </main>
}

view Deck() {
  <div class="deck">
    <Census/>
    if play.phase == :building { <Controls/> } else { <Tally/> }
    <Gauge/>
  </div>
}
