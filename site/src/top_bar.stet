// The title, the choice of branch, and the buttons that always apply.
import icons { Icon }
import widgets/tabs
import ./commands { Command }
import ./course { courses }
import ./moves
import ./play
import ./progress
import ./sound
import ./space_bar { CommandButton }
import ./stars { StarRow }

pub view TopBar() {
  // On a phone the tabs scroll sideways, and the next branch's may be out of sight.
  task reveal_tab {
    restart on play.course

    Window.scroll_into_view("title-{play.course.name()}")
  }

  <header>
    <h1>"The Living Shortcut"</h1>
    <tabs.Tabs
      id="branches"
      class="branches"
      aria-label="Branches"
      items={courses}
      selected={play.course}
      on.select={if value != play.course { moves.choose(value) }}
    >
      view label(course) {
        <span id="title-{course.name()}">{course.title()}</span>
        <StarRow earned={progress.stars_to_show(course)}/>
      }
    </tabs.Tabs>
    <div class="tools">
      <Tool command={:start_over}><Icon name={icons.rotate_ccw}/></Tool>
      <Tool command={:toggle_sound} aria-pressed={sound.is_muted}>
        <Icon name={if sound.is_muted { icons.volume_x } else { icons.volume_2 }}/>
      </Tool>
      <Tool command={:show_help}><Icon name={icons.circle_question_mark}/></Tool>
    </div>
  </header>
}

view Tool(command: Command, children: view(), ...button) {
  listed = commands.all.first_where(entry => entry.id == command) else return
  <CommandButton
    command={command}
    class="ghost icon"
    aria-label={listed.label}
    data-tip={listed.label}
    ...
  >
    children()
  </CommandButton>
}
