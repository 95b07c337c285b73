import ./census { Census }
import ./controls { Controls, press_key, release_key }
import ./play
import ./stage { Stage }
import ./tally { Tally }

view Page() {
  <main class="dark" on.keydown={press_key(event)} on.keyup={release_key(event)}>
    <header><h1>"The Living Shortcut"</h1></header>
    <div class="stage"><Stage/></div>
    <div class="deck">
      <Census/>
      if play.phase == :building { <Controls/> } else { <Tally/> }
    </div>
  </main>
}
