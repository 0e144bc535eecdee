import json
import test_tabs { BrowserTab, open_tab }
import ./examples { Example }
import ./helpers { person, study_of }
import ./page_helpers { board, earlier_studies, open_earlier, open_example, open_file }
import ./study { Study }

with test_tabs

type FewPeople = Int where 0 <= it <= 12
type Place = Int where 0 <= it < 10

type Step =
  | example(Example)
  | file(FewPeople)
  | clear
  | earlier(Place)
  | spray
  | rename
  | undo
  | reload
  | switch_tabs

type Steps = List<Step> where it.size <= 12

fn study_with(people: Int) -> Study { study_of(List.filled(people, person(3, 3, reach: :half))) }

fn study_in(tab: BrowserTab) -> Study {
  tab.click("Save to a file")
  file = tab.downloads().last() else panic("nothing was downloaded")
  json.try_decode<Study>(file.text()) else panic("that isn't a study")
}

// The model forgets nothing. It has each study that was ever kept, in the order that they were.
fn newest_ten(log: [Study]) -> List<Study> {
  var studies = List<Study>()
  for study in reverse log {
    if studies.size < 10 and not studies.has(study) { studies.push(study) }
  }

  studies
}

fn entry_for(study: Study) -> Text {
  (labels, count) = (study.labels, study.grid.total(:everyone))
  people = if count == 1 { "1 person" } else { "{count} {labels.people}" }
  "{labels.across.name} and {labels.up.name} {people}"
}

test "whatever is done in two tabs, both list the last ten studies that were replaced" (
  files: FewPeople,
  steps: Steps,
) {
  set_time_limit(5m)
  examples = Example.all.map(example => example.study())
  var tab = open_tab("/"), other = open_tab("/"), log = List<Study>()
  for step in List.filled_by(files, i => Step.file(i + 1)) + steps {
    (before, listed) = (study_in(tab), newest_ten(log))
    match step {
      :example(example) => open_example(tab, example.title)
      :file(people) => open_file(tab, study_with(people))
      :clear => tab.click("Clear grid")
      :earlier(_) if listed.is_empty() => {}
      :earlier(place) => {
        open_earlier(tab, place % listed.size)
        expect study_in(tab) == listed[place % listed.size]
      }
      :spray => for _ in 0..2 { tab.press_in(board, "enter") }
      :rename => {
        tab.click("Names and scales")
        tab.type("Up: measure", "pay")
        tab.click("Save")
      }
      :undo => tab.press("ctrl+z")
      :reload => tab.reload()
      :switch_tabs => (tab, other) = (other, tab)
    }

    is_replaced = step is :example(_) | :file(_) | :clear | :earlier(_) and study_in(tab) != before
    if is_replaced and before.grid.total(:everyone) > 0 and not examples.has(before) {
      log.push(before)
    }

    expect earlier_studies(tab).map(entry => entry.lower_ascii()) == newest_ten(log).map(entry_for)
  }

  expect earlier_studies(other) == earlier_studies(tab)
}
