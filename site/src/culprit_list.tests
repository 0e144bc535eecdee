import test_tabs { BrowserTab, css, open_tab }
import ./helpers { person, the_pair, unit_step_study, wealthy_pair }
import ./names { Name }
import ./study { Measure, Start, Step }
import ./page_helpers {
  open_example, open_file, paint, point_at_cell, text_of, trend_rows, wipe_board,
}

with test_tabs

test "the cell that the survey missed is listed and marked, and surveying it ends the reversal" {
  tab = open_tab("/")
  wipe_board(tab)
  paint(tab, "Easy course", [(5, 6), (6, 5), (5, 5), (10, 11), (10, 11)])
  paint(tab, "All of them", [(5, 6), (6, 5)])

  // With that cell, the surveyed slope is (4 * 280 - 31 * 33) / (4 * 261 - 31 * 31) rows.
  expect tab.texts(css(".culprits tbody tr")) == ["1 10 to 11 95 to 100 2 +5.8"]
  expect tab.attribute(css("#board .blamed"), "d") == "M528.0 12.0h46v46h-46z"

  tab.click("Survey this cell")
  expect text_of(tab, ".verdict") == "No reversal | No reversal"
  expect trend_rows(tab)[2] == "Surveyed 4 +5.8"
  expect tab.count(css(".culprits, .blamed")) == 0
  tab.click("Undo")
  expect tab.count(css(".culprits, .blamed")) == 2
}

test "five cells are listed, and leaving them all out ends a reversal by grouping" {
  tab = open_tab("/")
  rows = tab.texts(css(".culprits tbody tr"))
  expect rows.size == 5 and rows[0] == "1 8 to 9 45 to 50 10 −2.7"
  expect tab.texts(css("#board .number")) == ["1", "2", "3", "4", "5"]
  expect text_of(tab, "#remedy") == "With 25 more after these, the reversal ends."
  tab.click("Leave out all 30 cells")
  expect text_of(tab, "#headline") == "No group reverses the trend"
}

test "no cell is blamed in the middle of a stroke" {
  tab = open_tab("/")
  point_at_cell(tab, 0, 0)
  tab.pointer_down()
  expect tab.count(css(".culprits, .blamed")) == 0
  tab.pointer_up()
  expect tab.count(css(".culprits, .blamed")) == 2
}

fn headings(tab: BrowserTab) -> List<Text> { tab.texts(css(".culprits th")) }

test "each number on the board is in the cell that its row names" {
  tab = open_tab("/")
  expect tab.texts(css(".culprits tbody tr"))[..2]
    == ["1 8 to 9 45 to 50 10 −2.7", "2 3 to 4 95 to 100 6 −2.6"]

  // The grid's top left corner is at (68, 12), a cell is 46 wide, and a number is 8 inside it.
  expect tab.attribute(css("#board .number", text: "1"), "transform") == "translate(444 480)"
  expect tab.attribute(css("#board .number", text: "2"), "transform") == "translate(214 20)"
}

test "the list says whom it counts, and whose slope it gives" {
  tab = open_tab("/")
  expect headings(tab) == ["Cell", "Study hours", "Grades", "People", "Slope"]
  expect text_of(tab, ".culprits > p").contains("Each slope is everyone’s")
  open_example(tab, "Are good coders bad talkers?")
  expect headings(tab) == ["Cell", "Coding scores", "Interview scores", "Missed", "Slope"]
  expect text_of(tab, ".culprits > p").contains("Each slope is the survey’s")
}

test "the listed cells are only called enough when there are no more" {
  expect what_it_takes(5) == "That is enough to end the reversal."
  expect what_it_takes(6) == "With 1 more after these, the reversal ends."
}

fn expect_all_columns(tab: BrowserTab) {
  for width in [1280, 360, 320] {
    tab.resize(width, 800)
    list = tab.bounding_box(css(".culprits"))
    expect headings(tab).size == 5 and not tab.overflows_horizontally(css("html"))
    for cell in tab.bounding_boxes(css(".culprits :is(th, td)")) {
      expect list.x - 0.5 <= cell.x and cell.x + cell.width <= list.x + list.width + 0.5
    }

    expect not tab.overflows_horizontally(css(".culprits :is(th, td)"))
  }
}

test "all five columns show beside long one-word measures, and their numbers are in full" {
  tab = open_tab("/")
  open_file(tab, wealthy_pair())
  expect tab.texts(css(".culprits td"))[1] == "1,250,000 to 1,500,000"
  expect_all_columns(tab)
}

test "two cells are called both" {
  tab = open_tab("/")
  open_file(tab, wealthy_pair())
  expect text_of(tab, ".culprits footer button") == "Leave out both cells"
  expect [1, 2, 3].map(count => button_label(count, :selection))
    == ["Survey this cell", "Survey both cells", "Survey all 3 cells"]
}

test "all five columns show with any names and scales" {
  set_time_limit(2m)
  name = Name(each("x", "W".repeat(32), "所".repeat(32), "years of full-time service"))
  tab = open_tab("/")

  // These give the shortest and longest values, and the steepest and gentlest slopes.
  scales: List<(Start, Step)> = [(0, 1), (-999_999.99, 0.01), (999_999.99, 999_999.99)]
  for (across_start, across_step) in scales {
    for (up_start, up_step) in scales {
      var study = the_pair()
      study.labels.slope_unit = name
      study.labels.across = Measure { name, start: across_start, step: across_step }
      study.labels.up = Measure { name, start: up_start, step: up_step }
      for decimals in [none, some(3)] {
        study.labels.slope_decimals = decimals
        open_file(tab, study)
        expect_all_columns(tab)
      }
    }
  }
}

test "leaving out a cell may end a reversal by leaving no trend at all" {
  people = [person(0, 4), person(1, 5)] + List.filled(3, person(0, 11, group: :second))
  tab = open_tab("/")
  open_file(tab, unit_step_study(people))
  expect text_of(tab, "#headline") == "1 of the 2 groups runs against the overall trend"
  expect tab.texts(css(".culprits td")) == ["1", "1 to 2", "5 to 6", "1", "No trend"]
  tab.click("Leave out this cell")
  expect text_of(tab, "#headline") == "There are no trends to compare"
}
