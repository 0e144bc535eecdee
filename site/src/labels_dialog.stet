// The form that says what a study is about.
import calls
import editing { Draft }
import form_state
import widgets/dialog
import ./editor
import ./grid { Group, side }
import ./study { Labels, Measure }
import ./swatches { GroupSwatch }
import ./wording { amount_text }

pub view LabelsDialog(on.close) {
  var draft = Draft.of(editor.finished.labels)

  fn save(labels: calls.Edit<Labels>) {
    editor.replace_labels(form_state.typed(labels).trimmed())
    on.close()
  }

  <dialog.Dialog aria-label="Names and scales" on.close={on.close()}>
    <form edits={edit @draft} key="labels" on.submit={save(form)}>
      <hgroup>
        <h2>"Names and scales"</h2>
        <p>"These go into the caption, so write them as you would in the middle of a sentence."</p>
      </hgroup>
      <div class="pair">
        <label>"The people are" <input value={edit @draft.people}/></label>
        <label>"Slopes are in" <input value={edit @draft.slope_unit}/></label>
      </div>
      <MeasureFields title="Across" measure={edit @draft.across}/>
      <MeasureFields title="Up" measure={edit @draft.up}/>
      <fieldset class="pair">
        <legend>"Groups"</legend>
        for i, group in Group.all key i {
          <label>
            <span class="row"><GroupSwatch group={group}/>"Group {i + 1}"</span>
            <input value={edit @draft.groups[i]}/>
          </label>
        }
      </fieldset>
      <footer>
        <button type="button" on.click={on.close()}>"Cancel"</button>
        <button class="primary">"Save"</button>
      </footer>
    </form>
  </dialog.Dialog>
}

view MeasureFields(title: Str, edit measure: Draft<Measure>) {
  <fieldset class="measure">
    <legend>
      {title}
      if @measure.value() is some(valid) {
        <small>" from {amount_text(valid.start)} to {amount_text(valid.edge(side))}"</small>
      }
    </legend>
    <label>"Measure" <input aria-label="{title}: measure" value={edit @measure.name}/></label>
    <label>"Starts at" <input aria-label="{title}: starts at" value={edit @measure.start}/></label>
    <label>
      "Each cell is"
      <input aria-label="{title}: each cell is" inputmode="decimal" value={edit @measure.step}/>
    </label>
  </fieldset>
}
