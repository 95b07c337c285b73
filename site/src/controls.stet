// The button that builds bridges.
import ./holding
import ./moves
import ./play
import ./space_bar { CommandButton }

pub view Controls() {
  live gap_count = play.game.branch.gaps.size
  live gap_number = play.game.bridges.size + 1
  live has_recruits = play.game.recruits > 0

  <section class="controls">
    <HoldButton/>
    <p>
      <span class="gap-count">"Gap {@gap_number} of {@gap_count}"</span>
      <CommandButton command={:skip_gap} class="link" disabled={holding.is_on}>
        if @has_recruits and not holding.is_on { "Finish it here" } else { "Skip this gap" }
      </CommandButton>
    </p>
  </section>
}

// The empty on.pointermove makes the button follow a pointer that slides off it.
view HoldButton() {
  <button
    id="hold"
    class="plain"
    autofocus
    aria-label="Hold to build"
    aria-pressed={holding.is_on}
    on.pointerdown={if event.button == 0 { moves.press(:pointer(event.id), event.time_stamp) }}
    on.pointermove={}
    on.pointerup={moves.let_go(:pointer(event.id), event.time_stamp)}
    on.pointercancel={holding.cancel(:pointer(event.id))}
    on.contextmenu.prevent={}
    on.keydown.enter={if event.repeat { event.prevent_default() }}
    on.click={if event.click_count == 0 { toggle(event.time_stamp) }}
  >
    <strong>
      if holding.is_on { "Let go to finish" } else { "Hold to build" }
    </strong>
    <small>
      if holding.is_on { "{play.game.recruits.with_noun("ant")} so far" } else { "or hold Space" }
    </small>
  </button>
}

fn toggle(time: F64) {
  if holding.is_on { moves.let_go(:click, time) } else { moves.press(:click, time) }
}
