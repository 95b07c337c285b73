// The title, the choice of branch, and the buttons that always apply.
import icons { Icon }
import widgets/tabs
import ./play
import ./progress
import ./rules/levels { Level }
import ./stars { StarRow }

pub view TopBar() {
  // On a phone the tabs scroll sideways, and the next branch's may be out of sight.
  task reveal_tab {
    restart on play.level

    Window.scroll_into_view("title-{play.level.name}")
  }

  <header>
    <h1>"The Living Shortcut"</h1>
    <tabs.Tabs
      id="branches"
      class="branches"
      aria-label="Branches"
      items={Level.all}
      selected={play.level}
      on.select={if value != play.level { play.start(value) }}
    >
      view label(level) {
        <span id="title-{level.name}">{level.title}</span>
        <StarRow earned={progress.stars_on(level)}/>
      }
    </tabs.Tabs>
    <div class="tools">
      <button
        class="ghost icon"
        aria-label="Start over"
        data-tip="Start over"
        on.click={play.start_over()}
      >
        <Icon name={icons.rotate_ccw}/>
      </button>
    </div>
  </header>
}
