// These choose the decimals in the form, and read the slopes back from the page and its exports.
import json
import test_tabs { BrowserTab, css, open_blank_tab, open_tab }
import ./examples { Example }
import ./grid { Cell, Index, cell_count }
import ./helpers { old_text, person, unit_step_study }
import ./page_helpers {
  choose_decimals, download_png, download_svg_labels, earlier_studies, not_a_study, open_earlier,
  open_example, open_file, open_text, preview, saved_study, text_of, trend_rows,
}
import ./study { Step }

with test_tabs

fn table_slopes(tab: BrowserTab) -> List<Text> {
  tab.texts(css(".trends .slope")).map(slope => slope.replace("reversed ", ""))
}

fn listed_slopes(tab: BrowserTab) -> List<Text> { tab.texts(css(".culprits td:nth-child(5)")) }

test "the form offers Automatic and 0 to 3" {
  tab = open_tab("/")
  tab.click("Names and scales")
  expect tab.texts(css("dialog option")) == ["Automatic", "0", "1", "2", "3"]
}

test "two decimals reach every slope of the first example, and no average" {
  tab = open_tab("/")
  choose_decimals(tab, "2")
  expect table_slopes(tab) == ["−2.82", "+3.30", "+3.61", "+3.41", "−1.53", "−0.65"]
  expect listed_slopes(tab) == ["−2.71", "−2.64", "−2.50", "−2.42", "−2.27"]
  expect tab.is_visible("Leave out all 30 cells")
  for part in ["(−2.82 points per hour)", "“Easy course” (+3.30)"] {
    expect text_of(tab, "#caption").contains(part) and preview(tab).contains(part)
  }

  for part in ["(9.1 against 2.6)", "(56.6 against 84.5)"] { expect preview(tab).contains(part) }
}

test "each choice that's saved is one step of Undo" {
  tab = open_tab("/")
  choose_decimals(tab, "0")
  whole: List<Text> = ["−3", "+3", "+4", "+3", "−2", "−1"]
  expect table_slopes(tab) == whole and listed_slopes(tab) == ["−3", "−3", "−2", "−2", "−2"]
  choose_decimals(tab, "1")
  expect trend_rows(tab)[5] == "Missed 162 −0.6"
  tab.click("Undo")
  expect table_slopes(tab) == whole
  tab.click("Undo")
  expect trend_rows(tab)[5] == "Missed 162 −0.65" and tab.is_disabled("Undo")
}

test "the preview, the SVG and the copied caption have the page's slopes" {
  tab = open_tab("/")
  open_example(tab, "Are good coders bad talkers?")
  choose_decimals(tab, "3")
  expect table_slopes(tab) == ["+0.381", "+0.373", "+0.376", "−0.276", "+0.041"]
  expect listed_slopes(tab) == ["+0.283"]
  tab.click("Copy caption")
  for text in [preview(tab), download_svg_labels(tab).join(" "), tab.copied() else ""] {
    for part in ["(+0.381 ", "(−0.276 ", "would make the survey’s slope +0.283. "] {
      expect text.contains(part)
    }
  }
}

// Two people, who are both surveyed, in these rows of the first two columns.
fn open_two(rows: (Index, Index), across: Step, up: Step, choice: Str) -> BrowserTab {
  var study = unit_step_study([person(0, rows.0, reach: :full), person(1, rows.1, reach: :full)])
  (study.labels.across.step, study.labels.up.step) = (across, up)
  tab = open_tab("/")
  open_file(tab, study)
  choose_decimals(tab, choice)
  tab
}

test "halves go away from zero, and trailing zeros and commas stay" {
  expect table_slopes(open_two((0, 1), 2, 2.01, "2"))[0] == "+1.01"
  expect table_slopes(open_two((0, 1), 1, 9.99, "1"))[0] == "+10.0"
  expect table_slopes(open_two((0, 1), 1, 1_234.5, "0"))[0] == "+1,235"
  expect table_slopes(open_two((0, 1), 1, 1_234.5, "3"))[0] == "+1,234.500"
  expect table_slopes(open_two((1, 0), 1, 2.5, "0"))[0] == "−3"
}

test "Automatic drops a decimal at 9.95 and at 0.995, and may round an exact half either way" {
  cases: List<(Step, Step, Text, Text)> = [
    (1, 9.94, "+9.9", "+9.9"),
    (1, 9.95, "+10", "+10.0"),
    (10, 9.94, "+0.99", "+1.0"),
    (10, 9.95, "+1.0", "+1.0"),
    (1, 1.15, "+1.1", "+1.2"),
    (1, 1.25, "+1.3", "+1.3"),
  ]
  (across, up, automatic, with_one_decimal) = each(cases)
  tab = open_two((0, 1), across, up, "Automatic")
  expect table_slopes(tab)[0] == automatic
  choose_decimals(tab, "1")
  expect table_slopes(tab)[0] == with_one_decimal
}

test "a flat trend and a missing one get no decimals" {
  tab = open_two((0, 0), 1, 2.5, "2")
  expect table_slopes(tab) == ["0", "0", "0", "No trend"]
  expect text_of(tab, "#caption").contains("the trend between study hours and grades is flat.")
}

test "a slope that's too small for my decimals gets more, wherever it's written" {
  tab = open_tab("/")
  open_example(tab, "Are good coders bad talkers?")
  for choice in ["0", "1"] {
    choose_decimals(tab, choice)
    expect table_slopes(tab) == ["+0.4", "+0.4", "+0.4", "−0.3", "+0.04"]
    expect listed_slopes(tab) == ["+0.3"]
    tab.click("Copy caption")
    for text in [text_of(tab, "#caption"), preview(tab), tab.copied() else ""] {
      expect ["+0.4", "−0.3"].all(slope => text.contains("({slope} points per coding point)"))
    }

    expect preview(tab).contains("would make the survey’s slope +0.3. ")
  }

  choose_decimals(tab, "2")
  expect table_slopes(tab) == ["+0.38", "+0.37", "+0.38", "−0.28", "+0.04"]
}

// What the form shows when it's opened.
fn choice_in(tab: BrowserTab) -> Text {
  tab.click("Names and scales")
  choice = text_of(tab, "dialog option[value='{tab.value("Decimals in slopes")}']")
  tab.click("Cancel")
  choice
}

test "Cancel changes nothing, and Automatic can be chosen again" {
  tab = open_tab("/")
  tab.click("Names and scales")
  tab.type("Decimals in slopes", "3")
  tab.click("Cancel")
  expect choice_in(tab) == "Automatic" and tab.is_disabled("Undo") and saved_study(tab) is none
  choose_decimals(tab, "0")
  expect choice_in(tab) == "0"
  choose_decimals(tab, "Automatic")
  expect saved_study(tab) == Example.grades.study()
}

test "an example with my choice is my own study, in Earlier studies, a file and after Clear grid" {
  tab = open_tab("/")
  choose_decimals(tab, "2")
  open_example(tab, "Are good coders bad talkers?")
  expect choice_in(tab) == "Automatic"
  tab.reload()
  expect earlier_studies(tab) == ["Study hours and grades 450 students"]
  open_earlier(tab, 0)
  expect table_slopes(tab)[0] == "−2.82"

  tab.click("Save to a file")
  other = open_tab("/", browser: "laptop")
  open_text(other, tab.downloads()[0].text())
  expect table_slopes(other)[0] == "−2.82"
  other.click("Clear grid")
  other.reload()
  expect choice_in(other) == "2"
}

expect Example.all.all(example => example.study().labels.slope_decimals is none)

test "the choice reaches another tab, and a form that's open there doesn't take it back" {
  (tab, other) = (open_tab("/"), open_tab("/"))
  other.click("Names and scales")
  other.type("Group 1", "Mine")
  choose_decimals(tab, "2")
  expect table_slopes(other)[0] == "−2.82"

  // The first press only shows what has changed.
  for _ in 0..2 { other.click("Save") }

  expect trend_rows(tab)[1] == "Mine 150 reversed +3.30"
}

test "a file with a choice that isn't offered is refused" {
  var study = Example.hiring.study()
  study.labels.slope_decimals = 2
  (good, field) = (json.encode(study), `"slope_decimals":`)
  tab = open_tab("/")
  open_text(tab, good.replace("{field}2", "{field}{each("4", "-1", "1.5", `"two"`, "true")}"))
  expect tab.is_visible(not_a_study)
  expect saved_study(tab) is none
  open_text(tab, good)
  expect saved_study(tab) == study
}

test "a study, a list and a file from before there was a choice all open with Automatic" {
  words = `,"words":{"headline":"Mine","checked_claim":"","credit":""}}`
  text = each(old_text(), old_text()[..old_text().size - 1] + words)
  as_they_were: List<Text> = ["−0.88", "+1.0", "+1.0"]
  tab = open_blank_tab()
  tab.store(:local, "study", text)
  tab.store(:local, "earlier", "[{text}]")
  tab.visit("/")
  expect choice_in(tab) == "Automatic" and table_slopes(tab)[..3] == as_they_were

  // Nor does one take on the choice of the study that it replaces.
  choose_decimals(tab, "3")
  open_earlier(tab, 0)
  expect choice_in(tab) == "Automatic" and table_slopes(tab)[..3] == as_they_were
  choose_decimals(tab, "3")
  open_text(tab, text)
  expect choice_in(tab) == "Automatic" and table_slopes(tab)[..3] == as_they_were
  expect tab.count(css(".unread, .toasts > *")) == 0
}

// The heights of the first listed cell's row, and of the rows for everyone and for the surveyed.
fn row_heights(tab: BrowserTab) -> List<F64> {
  rows = ".culprits tbody tr:first-child, .trends tbody tr:is(:nth-child(1), :nth-child(5))"
  tab.bounding_boxes(css(rows)).map(box => box.height)
}

test "three decimals break neither a listed slope nor a short name, even on a phone" {
  tab = open_tab("/")
  choose_decimals(tab, "3")
  for width in [1280, 360, 320] {
    tab.resize(width, 800)
    expect row_heights(tab).count(height => height < 30.0) == 3
  }
}

fn png_with(choice: Str) -> List<u8> {
  tab = open_tab("/", browser: "with {choice}")
  choose_decimals(tab, choice)
  download_png(tab).body
}

// Automatic gives each slope in the first example's figure one decimal.
test "the PNG changes just when its slopes read differently" {
  set_time_limit(2m)
  automatic = png_with("Automatic")
  expect [png_with("1") == automatic, png_with("2") == automatic] == [true, false]
}

test "the largest sums and steps still give an exact slope" {
  set_time_limit(2m)
  var study = unit_step_study([])
  (study.labels.across.step, study.labels.up.step) = (0.01, 1_000_000)
  study.grid.cells = List.filled(cell_count, Cell { people: [25; 4], reach: :full })
  study.grid.cells[0].people = [0; 4]
  tab = open_tab("/")
  open_file(tab, study)
  choose_decimals(tab, "3")

  // In hundreds of people, that's (143 * 4,356 - 792 * 792) / (143 * 6,072 - 792 * 792) rows.
  expect trend_rows(tab)[0] == "Everyone 14,300 −1,807,228.916"
}
