// What the top bar's buttons and their shortcuts do.
import widgets/shortcuts
import ./holding
import ./logbook
import ./moves
import ./sound

pub type Command = skip_gap | send_back | start_over | toggle_sound | show_help

pub const all: List<shortcuts.Command<Command>> = [
  shortcuts.Command { id: Command.skip_gap, label: "Skip this gap", keys: "s" },
  shortcuts.Command { id: Command.send_back, label: "Send one back", keys: "b" },
  shortcuts.Command { id: Command.start_over, label: "Start over", keys: "r" },
  shortcuts.Command { id: Command.toggle_sound, label: "Mute", keys: "m" },
  shortcuts.Command { id: Command.show_help, label: "How to play", keys: "?" },
]

pub var is_help_open = false
var listener = shortcuts.Listener()

pub fn run(command: Command) {
  match command {
    :skip_gap => moves.move_on()
    :send_back => moves.send_back()
    :start_over => moves.start_over()
    :toggle_sound => sound.toggle()
    :show_help => {
      holding.interrupt()
      @is_help_open = true
    }
  }
}

pub fn close_help() { @is_help_open = false }

pub fn press_key(event: KeyEvent) {
  if logbook.question is not none { return }
  if not event.repeat and @listener.press(event, all) is some(command) { run(command) }
}
