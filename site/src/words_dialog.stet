// The form for the author's own words.
import calls
import editing { Draft }
import form_state
import widgets/dialog
import ./editor
import ./saving
import ./words { Words }

pub view WordsDialog(on.close) {
  var draft = Draft.of(saving.finished.words)

  fn save(typed: calls.Edit<Words>) {
    if editor.replace_words(form_state.typed(typed).trimmed()) { on.close() }
  }

  // This kind of dialog ignores a click outside, which would throw away what was typed.
  <dialog.AlertDialog aria-label="Your words" on.close={on.close()}>
    <form edits={edit @draft} key="words" on.submit={save(form)}>
      <hgroup>
        <h2>"Your words"</h2>
        <p>"These go on the figure, and into the copied caption. Leave any of them blank."</p>
      </hgroup>
      <label>"Headline" <input value={edit @draft.headline}/></label>
      <label>"Claim being checked" <input value={edit @draft.checked_claim}/></label>
      <label>"Credit" <input value={edit @draft.credit}/></label>
      <footer>
        <button type="button" on.click={on.close()}>"Cancel"</button>
        <button class="primary">"Save"</button>
      </footer>
    </form>
  </dialog.AlertDialog>
}
