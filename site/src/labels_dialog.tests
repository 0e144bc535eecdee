import json
import test_tabs { BrowserTab, css, open_tab }
import ./helpers { the_pair, two_rising_groups, uneven_step_study }
import ./page_helpers { open_file, rename, text_of, trend_rows }

with test_tabs

fn open_form() -> BrowserTab {
  tab = open_tab("/")
  tab.click("Names and scales")
  tab
}

test "new names and scales reach the caption, the axes and the slopes, as one step of Undo" {
  tab = open_form()
  tab.type("The people are", " nurses ")
  tab.type("Slopes are in", "dollars per year")
  tab.type("Across: measure", "years of service")
  tab.type("Across: each cell is", "0.5")
  tab.type("Up: measure", "wages")
  tab.type("Up: starts at", "30000")
  tab.type("Up: each cell is", "25")
  tab.type("Group 2", "Night shift")
  expect text_of(tab, ".measure legend") == "Across from 0 to 6 | Up from 30,000 to 30,300"
  tab.click("Save")

  // A row is worth 5 times as much, and a column half as much, so each slope is 10 times what it
  // was.
  expect text_of(tab, "#caption").starts_with(
    "Among all 450 nurses, those with higher years of service tend to have lower wages (−28 dollars per year)."
  )
  expect trend_rows(tab)[2] == "Night shift 150 reversed +36"
  expect tab.texts(css("#board text"))[..4] == ["0", "30,000", "1", "30,050"]
  tab.click("Undo")
  expect trend_rows(tab)[2] == "Medium course 150 reversed +3.6"
}

test "small, negative and large scales are written exactly, on the axes and in the list of cells" {
  tab = open_tab("/")
  rename(tab, [
    ("Across: starts at", "-0.1"),
    ("Across: each cell is", "0.05"),
    ("Up: starts at", "1000000"),
    ("Up: each cell is", "5000"),
  ])

  // The two axes' numbers are drawn in turn.
  pairs = tab.texts(css("#board text"))[..14].chunks(2)
  expect pairs.map(pair => pair[0]).join(" ") == "−0.1 0 0.1 0.2 0.3 0.4 0.5"
  expect pairs.map(pair => pair[1]).join(" ") == "1M 1.01M 1.02M 1.03M 1.04M 1.05M 1.06M"
  expect tab.texts(css(".culprits td"))[1..5]
    == ["0.3 to 0.35", "1,005,000 to 1,010,000", "10", "−54,260"]
}

// A step below zero would turn an axis around, and with it the sign of every slope.
test "a bad entry is explained, and nothing is saved" {
  mistakes = [
    ("Across: each cell is", "0"),
    ("Up: each cell is", "-5"),
    ("Up: starts at", "lots"),
    ("Group 1", "  "),
    ("The people are", "x".repeat(33)),
  ]
  for (field, entry) in mistakes {
    tab = open_form()
    tab.type(field, entry)
    tab.click("Save")
    expect tab.count(css("dialog .field-error")) == 1
    expect tab.stored(:local, "study") is none
  }
}

test "a form that's left half filled changes nothing, and opens afresh" {
  tab = open_form()
  tab.type("Group 1", "Half typ")
  tab.click("Cancel")
  expect tab.is_disabled("Undo")
  tab.click("Names and scales")
  expect tab.value("Group 1") == "Easy course"
}

test "what was typed outlasts another tab's change that this one slept through" {
  tab = open_form()
  tab.type("The people are", "nurses")
  theirs = uneven_step_study(two_rising_groups())
  tab.store(:local, "study", json.encode(theirs), is_heard: false)
  tab.click("Save")
  expect (tab.value("The people are"), tab.value("Group 1")) == ("nurses", "Art")

  // Both tabs named the people, so the form asks whose name to keep.
  for button in ["Save", "Keep mine", "Save"] { tab.click(button) }

  expect text_of(tab, "#caption").starts_with("Among all 4 nurses")
}

test "a stray click beside the form keeps what was typed, and Escape still cancels" {
  tab = open_form()
  tab.type("Group 1", "Half typ")
  tab.point_at(css("dialog"), -30.0, 30.0)
  tab.pointer_down()
  tab.pointer_up()
  expect tab.count(css("dialog")) == 1 and tab.value("Group 1") == "Half typ"
  tab.press("escape")
  expect tab.count(css("dialog")) == 0 and tab.is_disabled("Undo")
}

fn messages(tab: BrowserTab) -> List<Text> { tab.texts(css("dialog .field-error")) }

test "a group's name that's taken is refused, with the reason, and the typing is kept" {
  tab = open_form()
  tab.type("Group 1", "North")
  tab.type("Group 2", " north ")
  tab.click("Save")
  expect messages(tab) == ["Group 1 has this name already."]
  expect (tab.value("Group 1"), tab.value("Group 2")) == ("North", " north ")

  tab.type("Group 2", "SURVEYED")
  tab.click("Save")
  expect messages(tab) == ["The page has its own “Surveyed”, so choose another name."]
  expect tab.value("Group 2") == "SURVEYED" and tab.stored(:local, "study") is none

  tab.type("Group 2", "South")
  tab.click("Save")
  expect text_of(tab, "#caption").contains("“North” (+3.3), “South” (+3.6)")
}

test "a study that was saved with such names still opens, from a file or from the browser" {
  var study = the_pair()
  study.labels.groups = ["North", "North", "Missed", "Drama"]
  tab = open_tab("/")
  open_file(tab, study)
  tab.reload()
  expect trend_rows(tab)[1..3] == ["North 18 reversed +1.0", "North 18 reversed +1.0"]
}

test "a shared name can be mended at either group" {
  tab = open_form()
  tab.type("Group 1", "Hard course")
  tab.press("enter")
  expect messages(tab) == ["Group 1 has this name already."] and tab.is_focused("Group 3")
  tab.type("Group 1", "Soft course")
  tab.click("Save")
  expect tab.count(css("dialog")) == 0 and trend_rows(tab)[1].starts_with("Soft course")
}
