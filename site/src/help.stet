import widgets/dialog
import widgets/shortcuts
import ./commands

pub view Help() {
  <dialog.Dialog class="help" aria-label="How to play" on.close={commands.close_help()}>
    <h2 tabindex="-1" autofocus>"How to play"</h2>
    <p>
      <strong>"Hold"</strong>
      " the button or Space, and each ant that reaches the glowing gap joins a bridge. Once it spans "
      "the gap, it creeps toward the wide mouth and cuts off more of the detour. A quick tap does "
      "nothing."
    </p>
    <p>
      <strong>"Let go"</strong>
      " to finish it and move on. Bridge ants carry nothing, so stop when the next one would cost "
      "more than it saves. To pass a gap with no ants, skip it. After the last gap, the walkers "
      "forage for a day."
    </p>
    <p>
      <strong>"Send one back"</strong>
      " if a bridge got one ant too many. It's then as if you'd let go one ant sooner. You can do it "
      "once for each bridge, until an ant joins the next or you skip a gap. After the last gap you "
      "have until dusk, and the foraging starts again. It never takes a saved star away."
    </p>
    <p>
      <strong>"Stars"</strong>
      " are for winning 50%, 85% and 97% of the food that perfect bridges would add. They're yours "
      "as soon as the last gap is finished or skipped."
    </p>
    <p>
      <strong>"A migration"</strong>
      " takes one colony over five branches in five days, and scores all their food. Each dusk, a "
      "third of that day's bridge ants stay behind, and every 100 mg gathered hatches an ant. The "
      "forecast counts today alone, so it often pays to stop before its peak. A day's cost is how "
      "much it took off the best score that was still possible. The stars come after day 5."
    </p>
    <p>
      "A day counts, and is saved, once its last gap is finished or skipped. Until then, Start over "
      "replays it. Sending one back before dusk corrects the saved day. You can share a "
      "migration's number by copying the address."
    </p>
    <p>
      "One migration is kept. While it has one to four days saved, you're asked before another "
      "number, Back to day 1 or New migration replaces it. Keep or Escape leaves it as it is, and "
      "Replace loses its days."
    </p>
    <p>
      "If holding is awkward, press Enter on the button to start, and again to stop. If you Tab to "
      "another button, Space presses that one."
    </p>
    <shortcuts.Sheet commands={commands.all}/>
    <p class="muted">
      "Army ants really do this. Their bridges slide away from the fork of a detour, and stop before "
      "the trail is straight, with no ant in charge."
    </p>
    <button class="primary" on.click={commands.close_help()}>"Back to the ants"</button>
  </dialog.Dialog>
}
