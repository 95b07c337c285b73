// The Living Shortcut, a game in which marching ants are turned into bridges.
import widgets/tabs
import widgets/tooltips
import ./census { Census }
import ./coach { Coach }
import ./commands
import ./controls { Controls, press_space, release_space }
import ./gauge { Gauge }
import ./help { Help }
import ./play
import ./results { Results }
import ./stage { Stage }
import ./tally { Tally }
import ./top_bar { TopBar }

view Page() {
  <main
    class="dark"
    on.keydown={if event.key == " " { press_space(event) } else { commands.press_key(event) }}
    on.keyup={if event.key == " " { release_space(event) }}
  >
    <TopBar/>
    <tabs.Panel id="branches" class="game">
      <div class="stage"><Stage/><Coach/></div>
      if play.review is some(review) { <Results review={review}/> } else { <Deck/> }
    </tabs.Panel>
    if commands.is_help_open { <Help/> }
    <tooltips.Tooltips/>
  </main>
}

view Deck() {
  <div class="deck">
    <Census/>
    if play.phase == :building { <Controls/> } else { <Tally/> }
    <Gauge/>
  </div>
}
