import test_tabs { css, open_tab }
import ./helpers { person, unit_step_study }
import ./page_helpers {
  open_example, open_file, open_lens, outline, paint, text_of, trend_rows, wipe_board,
}

with test_tabs

test "a reversal by grouping is announced as it's painted, and not before" {
  tab = open_tab("/")
  wipe_board(tab)
  expect text_of(tab, "#caption") == "There is nobody on the grid yet."
  expect trend_rows(tab) == ["Everyone 0 No trend", "Surveyed 0 No trend", "Missed 0 No trend"]

  paint(tab, "Easy course", [(1, 8), (1, 8)])
  expect text_of(tab, ".verdict") == "Nothing to compare | Nothing to compare"
  expect tab.count(css("#board [data-shape^=trend]")) == 0

  paint(tab, "Easy course", [(2, 9)])
  expect text_of(tab, "#headline") == "No group reverses the trend"
  expect tab.count(css("#board [data-shape^=trend]")) == 2

  // Everyone's slope is (5 * 96 - 15 * 36) / (5 * 67 - 15 * 15) rows, and a row is 5 points.
  paint(tab, "Hard course", [(5, 4), (6, 7)])
  expect text_of(tab, ".verdict") == "Reversed | Nothing to compare"
  expect text_of(tab, "#headline") == "Every group runs against the overall trend"
  expect trend_rows(tab) == [
    "Everyone 5 −2.7",
    "Easy course 3 reversed +5.0",
    "Hard course 2 reversed +15",
    "Surveyed 0 No trend",
    "Missed 5 −2.7",
  ]
  expect outline(tab, "trend Easy course") == "M118.6 191.4L201.4 108.6"
}

test "a reversal by selection comes and goes with the survey brush" {
  tab = open_tab("/")
  wipe_board(tab)
  paint(tab, "Easy course", [(0, 0), (5, 6), (6, 5), (11, 11), (11, 11)])
  paint(tab, "All of them", [(5, 6), (6, 5)])
  expect text_of(tab, ".verdict") == "No reversal | Reversed"
  expect text_of(tab, "#headline") == "The survey gets the trend backwards"
  expect trend_rows(tab)[2..] == ["Surveyed 2 reversed −5.0", "Missed 3 +5.0"]
  expect outline(tab, "trend Surveyed") == "M302.6 246.6L385.4 329.4"

  paint(tab, "Half", [(11, 11)])
  expect text_of(tab, ".verdict") == "No reversal | No reversal"
  expect trend_rows(tab)[2..] == ["Surveyed 3 +4.8", "Missed 2 +5.0"]
}

test "those who were missed aren't called reversed, since no statistic is about them" {
  tab = open_tab("/")
  wipe_board(tab)
  paint(tab, "Easy course", [(0, 0), (5, 6), (6, 5), (11, 11)])
  paint(tab, "All of them", [(0, 0), (11, 11)])
  expect trend_rows(tab)[2..] == ["Surveyed 2 +5.0", "Missed 2 −5.0"]
  expect text_of(tab, ".verdict") == "No reversal | No reversal"
}

test "a study that's reversed both ways opens on Grouping, which Undo leaves open" {
  tab = open_tab("/")
  open_example(tab, "Are good coders bad talkers?")
  expect open_lens(tab) == "Selection"
  surveyed = [person(1, 8, reach: :full), person(2, 9, reach: :full)]
  missed = [person(5, 4, group: :second), person(6, 5, group: :second)]
  open_file(tab, unit_step_study(surveyed[..] + missed))
  expect text_of(tab, ".verdict") == "Reversed | Reversed" and open_lens(tab) == "Grouping"

  tab.click("Undo")
  expect tab.is_visible("Self-taught") and open_lens(tab) == "Grouping"
  expect text_of(tab, "#headline") == "No group reverses the trend"
  tab.reload()
  expect tab.is_visible("Self-taught") and open_lens(tab) == "Selection"
}
