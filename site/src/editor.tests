import json
import test_tabs { BrowserTab, css, open_blank_tab }
import ./helpers { misleading_survey, person, study_of, two_rising_groups }
import ./page_helpers { board, drag, open_example }

with test_tabs

// Every way in which the page changes the study.
type Change =
  | stroke
  | enter_key
  | clear
  | fill
  | remedy
  | example
  | file
  | names
  | undo_button
  | redo_button

fn make(change: Change, tab: BrowserTab) {
  match change {
    :stroke => drag(tab, [(0, 0), (1, 0)])
    :enter_key => for _ in 0..2 { tab.press_in(board, "enter") }
    :clear => tab.click("Clear grid")
    :fill => for button in ["One in four", "Fill every cell"] { tab.click(button) }
    :remedy => tab.click(css(".culprits footer button"))
    :example => open_example(tab, "Can you flip this one?")
    :file => open_file(tab, study_of(misleading_survey()))
    :names => {
      tab.click("Names and scales")
      tab.type("Group 1", "Mine")
      tab.click("Save")
    }
    :undo_button => tab.press("ctrl+z")
    :redo_button => tab.press("ctrl+shift+z")
  }
}

fn open_file(tab: BrowserTab, study: Study) {
  tab.add_file("study.json", "application/json", json.encode(study).bytes)
  tab.type(css("input[type=file]"), "study.json")
}

test "whatever this tab does, another tab's work is still saved, or is one Undo away" {
  set_time_limit(2m)
  (change, is_heard) = (each(Change.all), each(true, false))

  // This leaves a step to undo, one to redo, and a reversal to remedy.
  tab = open_blank_tab()
  tab.store(:local, "study", json.encode(study_of([])))
  tab.visit("/")
  open_file(tab, study_of(two_rising_groups() + [person(0, 7)]))
  tab.click("Clear grid")
  tab.click("Undo")

  theirs = json.encode(study_of(two_rising_groups()))
  tab.store(:local, "study", theirs, is_heard: is_heard)
  make(change, tab)
  if tab.stored(:local, "study") != theirs { tab.press("ctrl+z") }
  expect tab.stored(:local, "study") == theirs
}
