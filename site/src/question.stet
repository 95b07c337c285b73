// Asks before a saved migration that's under way is replaced.
import widgets/dialog
import ./play { Question }

// The press that brought this up mustn't answer it, so a key's repeats don't count.
pub view KeepOrReplace(question: Question) {
  saved = question.saved

  <dialog.AlertDialog
    class="question"
    aria-labelledby="question-title"
    aria-describedby="question-detail"
    on.close={play.keep_saved()}
    on.keydown={if event.repeat { event.prevent_default() }}
  >
    <h2 id="question-title">"Replace migration {saved.number}?"</h2>
    <p id="question-detail">
      "Its {saved.days.size.with_noun("day")} would go, since only one migration is saved."
      if question.entry is not :first_dawn(_) { " Keeping it drops this window's days instead." }
    </p>
    <footer>
      <button class="primary" autofocus on.click={play.keep_saved()}>"Keep"</button>
      <button on.click={play.replace_saved()}>"Replace"</button>
    </footer>
  </dialog.AlertDialog>
}
