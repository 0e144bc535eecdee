import random
import test_tabs { css, open_tab }
import ./change_helpers { Change }
import ./examples { Example }
import ./helpers { in_one_cell, longest_words, person, the_pair }
import ./names { Name }
import ./page_helpers {
  dab, earlier_counts, earlier_studies, marks_of, open_earlier, open_example, open_file,
  saved_or_first_study, saved_study, trend_rows, wipe_board,
}
import ./study { Study }

with test_tabs

type Step = make(Change) | reload | switch_tabs

// Two in five of these replace the study, so that a short session fills the list.
const kinds_of_step: List<Step> = [
  :make(:example), :make(:file), :make(:clear), :make(:earlier), :make(:enter_twice),
  :make(:rename_measure), :make(:words), :make(:undo), :reload, :switch_tabs,
]

// The model forgets nothing. It has each study that was ever kept, in the order that they were.
fn newest_ten(log: [Study]) -> List<Study> {
  var studies = List<Study>()
  for study in reverse log {
    if studies.size < 10 and not studies.has(study) { studies.push(study) }
  }

  studies
}

fn entry_for(study: Study) -> Text {
  (labels, count) = (study.labels, study.grid.total(:everyone))
  people = if count == 1 { "1 person" } else { "{count} {labels.people}" }
  "{study.words.headline} {labels.across.name} and {labels.up.name} {people}".trim().lower_ascii()
}

test "whatever is done in two tabs, both list the last ten studies that were replaced" {
  set_time_limit(3m)

  // A step takes a while in a browser, so these are a few long sessions. Some begin with a full
  // list.
  (files, seed) = (each(0, 11), each(0..3))
  var rng = random.new(files + seed)
  steps = List.filled(files, Step.make(:file))
    + List.filled_by(40, _ => kinds_of_step[rng.below(kinds_of_step.size)])
  examples = Example.all.map(example => example.study())
  var tab = open_tab("/"), other = open_tab("/"), log = List<Study>()
  for step in steps {
    (before, listed) = (saved_or_first_study(tab), newest_ten(log))
    match step {
      :make(:earlier) if listed.is_empty() => {}
      :make(change) => {
        picks = change.random_picks(edit rng, listed.size)
        change.make(tab, picks: picks)
        if change == :earlier { expect saved_or_first_study(tab) == listed[picks.place] }
      }
      :reload => tab.reload()
      :switch_tabs => (tab, other) = (other, tab)
    }

    is_replaced = step is :make(made) and made.starts_over() and saved_or_first_study(tab) != before
    if is_replaced and before.grid.total(:everyone) > 0 and not examples.has(before) {
      log.push(before)
    }

    expect earlier_studies(tab).map(entry => entry.lower_ascii()) == newest_ten(log).map(entry_for)
  }

  expect earlier_studies(other) == earlier_studies(tab)
}

test "a study that an example replaced is there after a reload, and opens as one step of Undo" {
  tab = open_tab("/")
  open_file(tab, the_pair())
  open_example(tab, "Are good coders bad talkers?")
  tab.reload()
  expect earlier_studies(tab) == ["Study hours and grades 36 pupils"]

  open_earlier(tab, 0)
  expect saved_study(tab) == the_pair() and trend_rows(tab)[0] == "Everyone 36 −0.88"
  expect earlier_studies(tab) == ["Study hours and grades 36 pupils"]
  tab.click("Undo")
  expect saved_study(tab) == Example.hiring.study() and tab.is_disabled("Undo")
}

test "examples and empty grids aren't listed, and the newest ten of one's own studies are" {
  set_time_limit(2m)
  tab = open_tab("/")
  for example in Example.all { open_example(tab, example.title) }

  for _ in 0..2 { wipe_board(tab) }

  expect earlier_studies(tab) == []
  for people in 1..=11 {
    for _ in 0..people { dab(tab, 0, 0) }

    tab.click("Clear grid")
  }

  expect earlier_counts(tab) == [11, 10, 9, 8, 7, 6, 5, 4, 3, 2]
  open_earlier(tab, 6)
  expect marks_of(tab, "first") == 5
  tab.click("Clear grid")
  expect earlier_counts(tab) == [5, 11, 10, 9, 8, 7, 6, 4, 3, 2]
}

test "the oldest of ten opens, though the study that it replaces pushes it off the list" {
  tab = open_tab("/")
  for people in 1..=11 { open_file(tab, in_one_cell(people)) }

  open_earlier(tab, 9)
  expect saved_or_first_study(tab) == in_one_cell(1)
    and earlier_counts(tab) == [11, 10, 9, 8, 7, 6, 5, 4, 3, 2]
  tab.click("Clear grid")
  expect earlier_counts(tab) == [1, 11, 10, 9, 8, 7, 6, 5, 4, 3]
}

test "the menu fits a phone, with the longest names and headline" {
  var study = Study { ..the_pair(), words: longest_words }
  (study.labels.across.name, study.labels.up.name) = (Name("W".repeat(32)), Name("M".repeat(32)))
  tab = open_tab("/")
  for people in 1..=10 {
    open_file(tab, Study { ..study, grid: in_one_cell(people).grid })
  }

  tab.click("Clear grid")
  tab.resize(360, 800)
  tab.click("Earlier studies")
  menu = tab.bounding_box(css("[role=menu]"))
  expect menu.x >= 0.0 and menu.x + menu.width <= 360.0
  expect not tab.overflows_horizontally(css("[role=menu]"))

  // Ten such entries are taller than the window, and the last can still be reached.
  tab.press("end")
  last = tab.bounding_box(css("[role=menuitem]:nth-child(10)"))
  expect last.y >= 0.0 and last.y + last.height <= 800.0
}
