// The button that takes an ant out of the last bridge. It lies over the picture, so that nothing
// moves as it comes and goes.
import icons { Icon }
import ./play
import ./space_bar { CommandButton }

pub view SendBack() {
  if play.can_send_back {
    <div class="send-back">
      // Pressing it takes it away, so it hands the focus on.
      <CommandButton
        command={:send_back}
        on.click={if play.phase == :building { Window.focus("hold") }}
      >
        <Icon name={icons.undo_2}/>
        "Send one back"
      </CommandButton>
    </div>
  }
}
