import widgets/dialog
import widgets/shortcuts
import ./commands

pub view Help() {
  <dialog.Dialog class="help" aria-label="How to play" on.close={commands.close_help()}>
    <h2 tabindex="-1" autofocus>"How to play"</h2>
    <p>
      <strong>"Hold"</strong>
      " the button or Space, and each ant that reaches the glowing gap joins a bridge. Once it spans "
      "the gap, it creeps toward the wide mouth and cuts off more of the detour. A quick tap does "
      "nothing."
    </p>
    <p>
      <strong>"Let go"</strong>
      " to finish it and move on. Bridge ants carry nothing, so stop when the next one would cost "
      "more than it saves. To pass a gap with no ants, skip it. After the last gap, the walkers "
      "forage for a day."
    </p>
    <p>
      <strong>"Stars"</strong>
      " are for winning 50%, 85% and 97% of the food that perfect bridges would add. They're yours "
      "as soon as the last gap is finished or skipped."
    </p>
    <p>
      "If holding is awkward, press Enter on the button to start, and again to stop. If you Tab to "
      "another button, Space presses that one."
    </p>
    <shortcuts.Sheet commands={commands.all}/>
    <p class="muted">
      "Army ants really do this. Their bridges slide away from the fork of a detour, and stop before "
      "the trail is straight, with no ant in charge."
    </p>
    <button class="primary" on.click={commands.close_help()}>"Back to the ants"</button>
  </dialog.Dialog>
}
