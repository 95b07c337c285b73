// Space builds, unless the player has reached one of the commands' buttons by Tab.
import ./commands { Command }
import ./holding
import ./moves
import ./play

// The button that was last clicked or touched, if Tab hasn't been pressed since. The browser's
// :focus-visible can't tell, because any key turns that on.
var clicked: Command? = none

pub view CommandButton(command: Command, children: view(), ...button) {
  <button
    data-command={command.name}
    on.pointerdown={@clicked = command}
    on.click={commands.run(command)}
    ...
  >
    children()
  </button>
}

fn has_tabbed_to_button() -> Bool {
  buttons = Window.find("[data-command]", "data-command")
  buttons.any(((name, has_focus)) => has_focus and Command.from_name(name) != @clicked)
}

pub fn key_down(event: KeyEvent) {
  is_plain = not (event.ctrl or event.alt or event.meta)
  if event.key == "Tab" and is_plain { @clicked = none }
  if event.key != " " { return }

  // These start nothing, and would otherwise press whichever button has the focus by now.
  if event.repeat or not is_plain {
    event.prevent_default()
    return
  }

  if play.phase != :building or has_tabbed_to_button() { return }
  event.prevent_default()
  Window.focus("hold")
  moves.press(:space_bar, event.time_stamp)
}

pub fn key_up(event: KeyEvent) {
  if event.key != " " or not holding.is_by(:space_bar) { return }

  // Some browsers would otherwise click whichever button has the focus.
  event.prevent_default()
  moves.let_go(:space_bar, event.time_stamp)
}
