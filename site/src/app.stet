// The Living Shortcut, a game in which marching ants are turned into bridges.
import widgets/tabs
import widgets/tooltips
import ./address
import ./census { Census }
import ./coach { Coach }
import ./commands
import ./controls { Controls }
import ./dusk { Dusk }
import ./frames
import ./gauge { Gauge }
import ./help { Help }
import ./itinerary { Itinerary }
import ./logbook
import ./play
import ./question { KeepOrReplace }
import ./results { Results }
import ./send_back { SendBack }
import ./space_bar
import ./stage { Stage }
import ./tally { Tally }
import ./top_bar { TopBar }

view Page() {
  <main
    class="dark"
    on.keydown={
      space_bar.key_down(event)
      commands.press_key(event)
    }
    on.keyup={space_bar.key_up(event)}
  >
    <TopBar/>
    <tabs.Panel id="branches" class="game">
      <div class="scene">
        <div class="stage"><Stage/><Coach/><SendBack/></div>
        <Itinerary/>
      </div>
      match play.summary {
        none => <Deck/>
        some(:review(review)) => <Results review={review}/>
        some(:report(report)) => <Dusk report={report}/>
      }
    </tabs.Panel>
    if commands.is_help_open { <Help/> }
    if logbook.question is some(question) {
      <KeepOrReplace key={question.saved} question={question}/>
    }
    <tooltips.Tooltips/>
  </main>
}

view Deck() {
  <div class="deck">
    <Census/>
    if play.phase == :building { <Controls/> } else { <Tally/> }
    <Gauge/>
  </div>
}
