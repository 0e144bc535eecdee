import test_tabs { BrowserTab, css, open_tab, wait }
import ./page_helpers { dab, marks_of, open_lens, point_at_cell, text_of }

with test_tabs

fn chosen_in(tab: BrowserTab) -> Text { text_of(tab, ".toolbox [aria-pressed=true]") }

test "keys choose the brush, and undo and redo" {
  tab = open_tab("/")
  for key in ["4", "b"] { tab.press(key) }

  dab(tab, 0, 0)
  expect marks_of(tab, "fourth") == 12
  tab.press("ctrl+z")
  expect marks_of(tab, "fourth") == 0
  tab.press("ctrl+shift+z")
  expect marks_of(tab, "fourth") == 12
  tab.press("h")
  expect chosen_in(tab) == "Half | Broad"
}

test "each key chooses its own tool or size, and only a share opens Selection" {
  tab = open_tab("/")
  steps = [
    ("2", "Medium course | Medium", "Grouping"),
    ("3", "Hard course | Medium", "Grouping"),
    ("b", "Hard course | Broad", "Grouping"),
    ("e", "Erase people | Broad", "Grouping"),
    ("m", "Erase people | Medium", "Grouping"),
    ("n", "None of them | Medium", "Selection"),
    ("1", "Easy course | Medium", "Selection"),
  ]
  for (key, brush, lens) in steps {
    tab.press(key)
    expect chosen_in(tab) == brush and open_lens(tab) == lens
  }
}

test "Escape or Undo in the middle of a stroke takes back that stroke alone" {
  tab = open_tab("/")
  tab.press("4")
  dab(tab, 0, 0)
  for key in ["escape", "ctrl+z"] {
    tab.pointer_down()
    expect marks_of(tab, "fourth") == 10
    tab.press(key)
    point_at_cell(tab, 2, 2)
    wait(1s)
    tab.pointer_up()
    expect marks_of(tab, "fourth") == 5
  }
}

test "typing a name chooses no brush" {
  tab = open_tab("/")
  tab.click("Names and scales")
  tab.type("Group 1", "she 3")
  tab.click("Save")
  expect chosen_in(tab) == "she 3 | Medium"
}

test "the help lists the keys by the groups' names" {
  tab = open_tab("/")
  tab.click("How it works")
  expect tab.has_text(css("dialog"), "Spray Evening course")
  tab.click("Close")
  expect tab.count(css("dialog")) == 0
}

test "Redo and Enter do nothing in the middle of a stroke, which is kept whole" {
  tab = open_tab("/")
  for key in ["4", "b"] { tab.press(key) }

  dab(tab, 0, 0)
  for key in ["ctrl+z", "f"] { tab.press(key) }

  tab.pointer_down()
  tab.press("ctrl+shift+z")
  tab.press_in(page_helpers.board, "enter")
  point_at_cell(tab, 2, 0)
  tab.pointer_up()
  expect marks_of(tab, "fourth") == 3
  tab.press("ctrl+z")
  expect marks_of(tab, "fourth") == 0 and tab.is_disabled("Undo")
}

test "Undo goes back 200 changes" {
  set_time_limit(2m)
  tab = open_tab("/")
  tab.click("Clear grid")
  tab.press_in(page_helpers.board, "enter")
  for key in ["4", "f", "enter"] { tab.press(key) }

  for _ in 0..100 {
    for key in ["s", "enter", "n", "enter"] { tab.press(key) }
  }

  for _ in 0..199 { tab.press("ctrl+z") }

  expect tab.is_enabled("Undo")
  tab.press("ctrl+z")
  expect tab.is_disabled("Undo") and marks_of(tab, "fourth") == 1
}
