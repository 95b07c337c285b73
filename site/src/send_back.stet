// The button that takes an ant out of the last bridge. It lies over the picture, so that nothing
// moves as it comes and goes.
import icons { Icon }
import ./moves
import ./play
import ./space_bar { CommandButton }

pub view SendBack() {
  if moves.can_send_back {
    <CommandButton
      command={:send_back}
      class="send-back"
      on.click={if event.click_count == 0 { hand_on_focus() }}
    >
      <Icon name={icons.undo_2}/>
      "Send one back"
    </CommandButton>
  }
}

// Pressing the button takes it away, so Enter would otherwise have nothing to press. A touch
// mustn't do this, since it would scroll a short phone's page.
fn hand_on_focus() {
  if play.phase == :building { Window.focus("hold") }
}
