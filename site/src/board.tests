import test_tabs { BrowserTab, css, open_tab, wait }
import ./page_helpers { dab, drag, marks_of, pieces, point_at_cell, text_of }

with test_tabs

// The first example has nobody in its fourth group, so that group's marks are all the test's own.
fn open_with_fine_spray() -> BrowserTab {
  tab = open_tab("/")
  tab.click("Evening course")
  tab.click("Fine")
  tab
}

test "a click sprays one dab, and holding still sprays more" {
  tab = open_with_fine_spray()
  dab(tab, 0, 0)
  wait(1s)
  expect marks_of(tab, "fourth") == 1
  tab.click("Broad")
  tab.point_at(page_helpers.board, 300.0, 300.0)
  tab.pointer_down()
  wait(450ms)
  tab.pointer_up()
  expect marks_of(tab, "fourth") == 1 + 3 * 12
}

test "a quick drag leaves no gaps, and is one step of Undo" {
  tab = open_with_fine_spray()
  drag(tab, [(0, 0), (7, 0), (7, 2)])
  expect marks_of(tab, "fourth") == 10
  tab.click("Undo")
  expect marks_of(tab, "fourth") == 0 and tab.is_disabled("Undo")
  tab.click("Redo")
  expect marks_of(tab, "fourth") == 10 and tab.is_disabled("Redo")
}

test "a drag paints up to the edge, and not while it's outside" {
  tab = open_with_fine_spray()
  drag(tab, [(2, 0), (-1, 0), (-1, 9), (0, 9)])
  expect marks_of(tab, "fourth") == 4
}

test "the survey brush turns marks solid, and the eraser removes them" {
  tab = open_with_fine_spray()
  drag(tab, [(0, 0), (3, 0)])
  tab.click("All of them")
  dab(tab, 1, 0)
  expect (pieces(tab, "surveyed fourth"), pieces(tab, "missed fourth")) == (1, 3)
  tab.click("Erase people")
  drag(tab, [(1, 0), (2, 0)])
  expect (pieces(tab, "surveyed fourth"), pieces(tab, "missed fourth")) == (0, 2)
  expect pieces(tab, "reach full") == 6 * 12 + 1
}

test "hovering, or a stroke that changes nothing, leaves nothing to undo" {
  tab = open_with_fine_spray()
  point_at_cell(tab, 0, 0)
  tab.click("Erase people")
  dab(tab, 0, 0)
  expect tab.is_disabled("Undo")
}

test "a second finger paints nothing, and an interrupted touch is dropped" {
  tab = open_with_fine_spray()
  tab.finger_down(page_helpers.board, 91.0, 541.0)
  tab.finger_down(page_helpers.board, 300.0, 300.0, finger: 2)
  tab.finger_move(page_helpers.board, 400.0, 300.0, finger: 2)
  tab.finger_up(finger: 2)
  expect marks_of(tab, "fourth") == 1 and tab.is_disabled("Undo")
  tab.cancel_touch()
  wait(1s)
  expect marks_of(tab, "fourth") == 0 and tab.is_disabled("Undo")
}

test "the keyboard moves the brush, stops at the edge and paints" {
  tab = open_with_fine_spray()
  tab.press_in(page_helpers.board, "enter")
  expect marks_of(tab, "fourth") == 0
  for _ in 0..8 { tab.press("left") }

  for key in ["down", "down", "down", "down", "up", "right", "enter", "space"] { tab.press(key) }

  expect text_of(tab, "#readout p")
    == "Study hours 1 to 2, grades 55 to 60: 2 students = 0 surveyed + 2 missed"
  tab.click("Undo")
  expect marks_of(tab, "fourth") == 1
}

test "a cell's readout adds up, for the cell and for each group in it" {
  tab = open_with_fine_spray()
  for _ in 0..8 { dab(tab, 0, 1) }

  tab.click("Easy course")
  for _ in 0..4 { dab(tab, 0, 1) }

  tab.click("Three in four")
  dab(tab, 0, 1)
  expect text_of(tab, "#readout strong") == "12 students = 9 surveyed + 3 missed"
  expect tab.texts(css("#readout li")) == ["Easy course: 4 = 3 + 1", "Evening course: 8 = 6 + 2"]
  expect (pieces(tab, "surveyed fourth"), pieces(tab, "missed fourth")) == (6, 2)
}

test "a finger can count a cell without painting it" {
  tab = open_tab("/")
  tab.click("Just look")
  tab.finger_down(page_helpers.board, 459.0, 495.0)
  tab.finger_up()
  expect text_of(tab, "#readout p")
    == "Study hours 8 to 9, grades 45 to 50: 10 students = 0 surveyed + 10 missed"
  expect tab.is_disabled("Undo")
}

test "the right button doesn't paint" {
  tab = open_with_fine_spray()
  tab.right_click(page_helpers.board)
  expect marks_of(tab, "fourth") == 0
}

test "going to another window ends a stroke, and stops the spray" {
  tab = open_with_fine_spray()
  point_at_cell(tab, 0, 0)
  tab.pointer_down()
  tab.hide()
  wait(2s)
  tab.show()
  expect marks_of(tab, "fourth") == 1 and tab.is_enabled("Undo")
}
