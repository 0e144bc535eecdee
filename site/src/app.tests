import json
import test_tabs { css, open_tab }
import ./grid { Cell, Grid, cell_count }
import ./helpers { uneven_step_study }
import ./study { Study }
import ./page_helpers { drag, marks_of, open_example, text_of, trend_rows }

with test_tabs

test "the first example has a mark for each of its students" {
  tab = open_tab("/")
  expect ["first", "second", "third", "fourth"].map(group => marks_of(tab, group))
    == [150, 150, 150, 0]
  expect tab.texts(css("#board text"))[..4] == ["0", "40", "2", "50"]
}

test "an example opens on the reversal that it shows, and Undo brings back what was there" {
  tab = open_tab("/")
  open_example(tab, "Are good coders bad talkers?")
  expect text_of(tab, "#headline") == "The survey gets the trend backwards"
  expect tab.is_visible("Self-taught")
  tab.click("Undo")
  expect trend_rows(tab)[0] == "Everyone 450 −2.8" and tab.is_visible("Easy course")
}

test "filling every cell surveys everyone, or nobody" {
  tab = open_tab("/")
  expect tab.is_disabled("Fill every cell")
  tab.click("All of them")
  tab.click("Fill every cell")
  expect trend_rows(tab)[4..] == ["Surveyed 450 −2.8", "Missed 0 No trend"]
  tab.click("None of them")
  tab.click("Fill every cell")
  expect trend_rows(tab)[4..] == ["Surveyed 0 No trend", "Missed 450 −2.8"]
}

test "the page fits a phone and a tablet, and a finger paints the cell that it's on" {
  tab = open_tab("/")
  for width in [900, 360] {
    tab.resize(width, 800)
    expect not tab.overflows_horizontally(css("html"))
  }

  tab.click("Fine")
  tab.finger_down(css("#board"), 68.0 + 30.0 * 11.5, 12.0 + 30.0 * 11.5)
  tab.finger_up()
  expect text_of(tab, "#readout p")
    == "Study hours 11 to 12, grades 40 to 45: 1 person = 0 surveyed + 1 missed"
}

test "the fullest grid can be drawn and painted" {
  set_time_limit(2m)
  full = Grid { cells: List.filled(cell_count, Cell { people: [25; 4], reach: :full }) }
  tab = open_tab("/")
  tab.store(:local, "study", json.encode(Study { ..uneven_step_study([]), grid: full }))
  expect trend_rows(tab)[0] == "Everyone 14,400 0"
  tab.click("Half")
  drag(tab, [(1, 1), (2, 1), (3, 1), (4, 1)])
  expect trend_rows(tab)[6] == "Missed 900 0"
}

test "clicking and typing at random breaks nothing" {
  set_time_limit(2m)
  open_tab("/").run_random_steps(60)
}
