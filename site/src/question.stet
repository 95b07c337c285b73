// Asks before a saved migration that's under way is replaced.
import widgets/dialog
import ./logbook { Question }
import ./migrating

// The press that brought this up mustn't answer it, so a key's repeats don't count.
pub view KeepOrReplace(question: Question) {
  saved = question.saved

  <dialog.AlertDialog
    class="question"
    aria-labelledby="question-title"
    aria-describedby="question-detail"
    on.close={migrating.answer_keep()}
    on.keydown={if event.repeat { event.prevent_default() }}
  >
    <h2 id="question-title">"Replace migration {saved.number}?"</h2>
    <p id="question-detail">
      "Its {saved.days.size.with_noun("day")} would go, since only one migration is saved."
      if question.entry is not :first_dawn(_) { " Keeping it drops this window's days instead." }
    </p>
    <footer>
      <button class="primary" autofocus on.click={migrating.answer_keep()}>"Keep"</button>
      <button on.click={migrating.answer_replace()}>"Replace"</button>
    </footer>
  </dialog.AlertDialog>
}
