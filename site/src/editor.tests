import json
import test_tabs { BrowserTab, css, open_blank_tab, open_tab }
import ./change_helpers { Change }
import ./helpers { misleading_survey, person, study_of, the_pair, two_rising_groups }
import ./page_helpers {
  earlier_studies, marks_of, not_kept, not_saved, open_earlier, open_example, open_file,
  saved_study, trend_rows,
}

with test_tabs

// This leaves a step to undo, one to redo, a reversal to remedy and two earlier studies.
fn ready_for_any_change() -> BrowserTab {
  tab = open_blank_tab()
  tab.store(:local, "study", json.encode(study_of([])))
  tab.visit("/")
  open_file(tab, the_pair())
  open_file(tab, study_of(two_rising_groups() + [person(0, 7)]))
  tab.click("Clear grid")
  tab.click("Undo")
  tab
}

test "whatever this tab does, another tab's work is still saved, or is one Undo away" {
  set_time_limit(2m)
  (change, is_heard) = (each(Change.all), each(true, false))
  tab = ready_for_any_change()
  theirs = json.encode(study_of(two_rising_groups()))
  tab.store(:local, "study", theirs, is_heard: is_heard)
  change.make(tab)
  if tab.stored(:local, "study") != theirs { tab.press("ctrl+z") }
  expect tab.stored(:local, "study") == theirs
}

test "a study that an example replaced is there after a reload, and opens as one step of Undo" {
  tab = open_tab("/")
  open_file(tab, the_pair())
  open_example(tab, "Are good coders bad talkers?")
  tab.reload()
  expect earlier_studies(tab) == ["Study hours and grades 36 pupils"]

  open_earlier(tab, 0)
  expect saved_study(tab) == the_pair() and trend_rows(tab)[0] == "Everyone 36 −0.88"
  expect earlier_studies(tab) == ["Study hours and grades 36 pupils"]
  tab.click("Undo")
  expect saved_study(tab) == Example.hiring.study() and tab.is_disabled("Undo")
}

test "whatever the change, the page says so if it couldn't be saved" {
  set_time_limit(2m)
  change = each(Change.all)
  tab = ready_for_any_change()
  tab.set_storage_full(true)
  expect not tab.is_visible(not_saved)
  change.make(tab)
  expect tab.is_visible(not_saved)
}

test "with no room, a dab shows but isn't saved, and a cleared study isn't kept but can be undone" {
  tab = open_tab("/")
  tab.set_storage_full(true)
  page_helpers.dab(tab, 0, 0)
  expect marks_of(tab, "first") == 155 and tab.is_visible(not_saved)
  expect not tab.is_visible(not_kept)

  tab.click("Clear grid")
  expect marks_of(tab, "first") == 0 and tab.is_visible(not_kept) and earlier_studies(tab) == []
  tab.click("Undo")
  expect marks_of(tab, "first") == 155
}

test "the notice that nothing was saved doesn't cover the one that a study wasn't kept" {
  tab = ready_for_any_change()
  tab.set_storage_full(true)
  open_file(tab, study_of(misleading_survey()))
  tab.click("Clear grid")
  for width in [1280, 900, 600, 360, 320] {
    tab.resize(width, 800)
    notice = tab.bounding_box(css("#notices"))
    expect tab.bounding_boxes(css(".toast")).all(toast => not toast.overlaps(notice))
  }
}
