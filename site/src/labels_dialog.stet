// The form that says what a study is about.
import calls
import editing { Draft }
import form_state
import widgets/dialog
import ./editor
import ./formatting { amount_text }
import ./grid { Group, Who, side }
import ./saving
import ./study { Labels, Measure, most_decimals }
import ./swatches { GroupSwatch }
import ./typed_labels { TypedLabels, TypedMeasure }

pub view LabelsDialog(on.close) {
  var draft = Draft.of(TypedLabels.of(saving.finished.labels))

  fn save(typed: calls.Edit<TypedLabels>) {
    labels = form_state.typed(typed).to_labels().trimmed()
    if labels.name_clash() is some((group, other)) {
      fail calls.invalid(why_taken(labels, other), field: "groups[{Int(group)}]")
    }

    if editor.replace_labels(labels) { on.close() }
  }

  // This kind of dialog ignores a click outside, which would throw away what was typed.
  <dialog.AlertDialog aria-label="Names and scales" on.close={on.close()}>
    <form edits={edit @draft} key="labels" on.submit={save(form)}>
      <hgroup>
        <h2>"Names and scales"</h2>
        <p>"These go into the caption, so write them as you would in the middle of a sentence."</p>
      </hgroup>
      <div class="pair">
        <Field>"The people are" <input dir="auto" value={edit @draft.people}/></Field>
        <Field>"Slopes are in" <input dir="auto" value={edit @draft.slope_unit}/></Field>
        <Field>
          "Decimals in slopes"
          <select value={edit @draft.slope_decimals}>
            <option value="">"Automatic"</option>
            for places in 0..=most_decimals { <option value="{places}">"{places}"</option> }
          </select>
        </Field>
      </div>
      <MeasureFields title="Across" measure={edit @draft.across}/>
      <MeasureFields title="Up" measure={edit @draft.up}/>
      <fieldset class="pair">
        <legend>"Groups"</legend>
        for i, group in Group.all key i {
          <Field>
            <span class="row"><GroupSwatch group={group}/>"Group {i + 1}"</span>
            <input dir="auto" value={edit @draft.groups[i]}/>
          </Field>
        }
      </fieldset>
      <footer>
        <button type="button" on.click={on.close()}>"Cancel"</button>
        <button class="primary">"Save"</button>
      </footer>
    </form>
  </dialog.AlertDialog>
}

fn why_taken(labels: Labels, by: Who) -> Text {
  match by {
    :group(group) => "Group {Int(group) + 1} has this name already."
    else => "The page has its own “{labels.name_of(by)}”, so choose another name."
  }
}

view MeasureFields(title: Str, edit measure: Draft<TypedMeasure>) {
  <fieldset class="measure">
    <legend>
      {title}
      if @measure.value()?.to_measure() is some(valid) {
        <small>" from {amount_text(valid.start)} to {amount_text(valid.edge(side))}"</small>
      }
    </legend>
    <Field>
      "Measure" <input aria-label="{title}: measure" dir="auto" value={edit @measure.name}/>
    </Field>
    <Field>"Starts at" <input aria-label="{title}: starts at" value={edit @measure.start}/></Field>
    <Field>
      "Each cell is"
      <input aria-label="{title}: each cell is" inputmode="decimal" value={edit @measure.step}/>
    </Field>
  </fieldset>
}

// A message is put after its field's label, and the wrapper keeps it in the same column.
view Field(children: view()) {
  <div><label>children()</label></div>
}
