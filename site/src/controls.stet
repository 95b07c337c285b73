// The button that builds bridges.
import ./play
import ./space_bar { CommandButton }

pub view Controls() {
  live gap_count = play.game.branch.gaps.size
  live gap_number = play.game.bridges.size + 1
  live has_recruits = play.game.recruits > 0

  <section class="controls">
    <HoldButton/>
    <p>
      <span class="gap-count">"Gap {@gap_number} of {@gap_count}"</span>
      <CommandButton command={:skip_gap} class="link" disabled={play.is_holding}>
        if @has_recruits and not play.is_holding { "Finish it here" } else { "Skip this gap" }
      </CommandButton>
    </p>
  </section>
}

// The empty on.pointermove makes the button follow a pointer that slides off it.
view HoldButton() {
  <button
    id="hold"
    class="plain"
    autofocus
    aria-label="Hold to build"
    aria-pressed={play.is_holding}
    on.pointerdown={if event.button == 0 { play.press(:pointer(event.id), event.time_stamp) }}
    on.pointermove={}
    on.pointerup={play.let_go(:pointer(event.id), event.time_stamp)}
    on.pointercancel={play.cancel(:pointer(event.id))}
    on.contextmenu.prevent={}
    on.keydown.enter={if event.repeat { event.prevent_default() }}
    on.click={if event.click_count == 0 { toggle(event.time_stamp) }}
  >
    <strong>
      if play.is_holding { "Let go to finish" } else { "Hold to build" }
    </strong>
    <small>
      if play.is_holding { "{play.game.recruits.with_noun("ant")} so far" } else { "or hold Space" }
    </small>
  </button>
}

fn toggle(time: F64) {
  if play.is_holding { play.let_go(:click, time) } else { play.press(:click, time) }
}
