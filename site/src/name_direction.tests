// These give the study Hebrew and Arabic names, and read the page from left to right as it's drawn.
import json
import test_tabs { BrowserTab, css, open_tab }
import ./direction_helpers { drawn }
import ./examples { Example }
import ./page_helpers { saved_study, text_of }

with test_tabs

fn rename(tab: BrowserTab, names: [(Str, Str)]) {
  tab.click("Names and scales")
  for (field, name) in names { tab.type(field, name) }

  tab.click("Save")
}

// The preview, the SVG file and the copied caption.
fn drawn_exports(tab: BrowserTab) -> List<Text> {
  for button in ["Copy caption", "Download SVG"] { tab.click(button) }

  [
    tab.texts(css("#figure text")),
    svg_lines(tab),
    (tab.copied() else "").lines().map(line => line.text()),
  ].map(lines => lines.map(line => drawn(line)).join(" "))
}

fn svg_lines(tab: BrowserTab) -> List<Text> {
  lines = (tab.downloads().last()?.text() else "").lines().filter(line => line.starts_with("<text"))
  lines.map(line => (line.cut('>').1 else "").cut('<').0.text())
}

test "groups keep their places in the explanation, and their slopes in the caption" {
  (easy, medium, hard) = each(("קל", "בינוני", "קשה"), ("سهل", "متوسط", "صعب"))
  tab = open_tab("/")
  rename(tab, [("Group 1", easy), ("Group 2", medium), ("Group 3", hard)])
  tab.click(each("Side by side", "Stacked"))
  slopes = "“{drawn(easy)}” (+3.3), “{drawn(medium)}” (+3.6) and “{drawn(hard)}” (+3.4)"
  expect drawn(text_of(tab, "#caption")).contains(slopes)
  for text in drawn_exports(tab) {
    expect text.contains(slopes)
    expect text.contains(
      "Compared with “{drawn(easy)}”, “{drawn(hard)}” averages higher study hours (9.1 against 2.6)"
    )
  }
}

test "a measure's slope follows its name, which the form and a file have just as it was typed" {
  tab = open_tab("/")
  rename(tab, [("Up: measure", "درجات")])
  for text in [drawn(text_of(tab, "#caption"))] + drawn_exports(tab) {
    expect text.contains("lower {drawn("درجات")} (−2.8 points per hour)")
  }

  var study = Example.grades.study()
  study.labels.up.name = "درجات"
  tab.click("Save to a file")
  expect tab.downloads()[1].text() == json.encode(study) and saved_study(tab) == study
  tab.click("Names and scales")
  expect tab.value("Up: measure") == "درجات"
}
