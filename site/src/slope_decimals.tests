// These choose the decimals in the form, and read the slopes back from the page and its exports.
import test_tabs { BrowserTab, css, open_tab }
import ./grid { Index }
import ./helpers { person, unit_study }
import ./page_helpers { choose_decimals, open_example, open_file, text_of, trend_rows }
import ./study { Step }

with test_tabs

fn table_slopes(tab: BrowserTab) -> List<Text> {
  tab.texts(css(".trends .slope")).map(slope => slope.replace("reversed ", ""))
}

fn listed_slopes(tab: BrowserTab) -> List<Text> { tab.texts(css(".culprits td:nth-child(5)")) }

fn preview(tab: BrowserTab) -> Text { tab.texts(css("#figure text")).join(" ") }

test "the form offers Automatic and 0 to 3" {
  tab = open_tab("/")
  tab.click("Names and scales")
  expect tab.texts(css("dialog option")) == ["Automatic", "0", "1", "2", "3"]
}

test "two decimals reach every slope of the first example, and no average" {
  tab = open_tab("/")
  choose_decimals(tab, "2")
  expect table_slopes(tab) == ["−2.82", "+3.30", "+3.61", "+3.41", "−1.53", "−0.65"]
  expect listed_slopes(tab) == ["−2.71", "−2.64", "−2.50", "−2.42", "−2.27"]
  expect tab.is_visible("Leave out all 30 cells")
  for part in ["(−2.82 points per hour)", "“Easy course” (+3.30)"] {
    expect text_of(tab, "#caption").contains(part) and preview(tab).contains(part)
  }

  for part in ["(9.1 against 2.6)", "(56.6 against 84.5)"] { expect preview(tab).contains(part) }
}

test "each choice that's saved is one step of Undo" {
  tab = open_tab("/")
  choose_decimals(tab, "0")
  whole: List<Text> = ["−3", "+3", "+4", "+3", "−2", "−1"]
  expect table_slopes(tab) == whole and listed_slopes(tab) == ["−3", "−3", "−2", "−2", "−2"]
  choose_decimals(tab, "1")
  expect trend_rows(tab)[5] == "Missed 162 −0.6"
  tab.click("Undo")
  expect table_slopes(tab) == whole
  tab.click("Undo")
  expect trend_rows(tab)[5] == "Missed 162 −0.65" and tab.is_disabled("Undo")
}

test "the preview, the SVG and the copied caption have the page's slopes" {
  tab = open_tab("/")
  open_example(tab, "Are good coders bad talkers?")
  choose_decimals(tab, "3")
  expect table_slopes(tab) == ["+0.381", "+0.373", "+0.376", "−0.276", "+0.041"]
  expect listed_slopes(tab) == ["+0.283"]
  for button in ["Copy caption", "Download SVG"] { tab.click(button) }

  lines = tab.downloads()[0].text().lines().filter(line => line.starts_with("<text"))
  drawn = lines.map(line => (line.cut('>').1 else "").cut('<').0.text()).join(" ")
  for text in [preview(tab), drawn, tab.copied() else ""] {
    for part in ["(+0.381 ", "(−0.276 ", "would make the survey’s slope +0.283. "] {
      expect text.contains(part)
    }
  }
}

// Two people, who are both surveyed, in these rows of the first two columns.
fn open_two(rows: (Index, Index), across: Step, up: Step, choice: Str) -> BrowserTab {
  var study = unit_study([person(0, rows.0, reach: :full), person(1, rows.1, reach: :full)])
  (study.labels.across.step, study.labels.up.step) = (across, up)
  tab = open_tab("/")
  open_file(tab, study)
  choose_decimals(tab, choice)
  tab
}

test "halves go away from zero, and trailing zeros and commas stay" {
  expect table_slopes(open_two((0, 1), 2, 2.01, "2"))[0] == "+1.01"
  expect table_slopes(open_two((0, 1), 1, 9.99, "1"))[0] == "+10.0"
  expect table_slopes(open_two((0, 1), 1, 1_234.5, "0"))[0] == "+1,235"
  expect table_slopes(open_two((0, 1), 1, 1_234.5, "3"))[0] == "+1,234.500"
  expect table_slopes(open_two((1, 0), 1, 2.5, "0"))[0] == "−3"
}

test "a flat trend and a missing one get no decimals" {
  tab = open_two((0, 0), 1, 2.5, "2")
  expect table_slopes(tab) == ["0", "0", "0", "No trend"]
  expect text_of(tab, "#caption").contains("the trend between study hours and grades is flat.")
}

test "a reversal whose slopes round to nothing still shows their opposite signs" {
  tab = open_tab("/")
  open_example(tab, "Are good coders bad talkers?")
  choose_decimals(tab, "0")
  expect table_slopes(tab) == ["+0", "+0", "+0", "−0", "+0"]
  expect text_of(tab, ".slope.reversed") == "reversed −0"
  expect text_of(tab, "#headline") == "The survey gets the trend backwards"
}
