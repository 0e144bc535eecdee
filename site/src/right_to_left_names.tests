// These give the study Hebrew and Arabic names, and read the page from left to right as it's drawn.
import json
import test_tabs { BrowserTab, css, open_tab }
import unicode
import ./comparison { Lens }
import ./examples { Example }
import ./layout { Layout }
import ./names { Name }
import ./page_helpers { board, download_svg_labels, open_file, rename, saved_study, text_of }
import ./right_to_left_helpers { drawn, rightly_drawn }
import ./study { Study }

with test_tabs

// The preview, the SVG file and the copied caption.
fn drawn_exports(tab: BrowserTab) -> List<Text> {
  tab.click("Copy caption")
  [
    tab.texts(css("#figure text")),
    download_svg_labels(tab),
    (tab.copied() else "").lines().map(line => line.text()),
  ].map(lines => lines.map(line => drawn(line)).join(" "))
}

test "groups keep their places in the explanation, and their slopes in the caption" {
  (easy, medium, hard) = each(("קל", "בינוני", "קשה"), ("سهل", "متوسط", "صعب"))
  tab = open_tab("/")
  rename(tab, [("Group 1", easy), ("Group 2", medium), ("Group 3", hard)])
  tab.click(each("Side by side", "Stacked"))
  slopes = "“{drawn(easy)}” (+3.3), “{drawn(medium)}” (+3.6) and “{drawn(hard)}” (+3.4)"
  expect drawn(text_of(tab, "#caption")).contains(slopes)
  for text in drawn_exports(tab) {
    expect text.contains(slopes)
    expect text.contains(
      "Compared with “{drawn(easy)}”, “{drawn(hard)}” averages higher study hours (9.1 against 2.6)"
    )
  }
}

test "a measure's slope follows its name, which the form and a file have just as it was typed" {
  tab = open_tab("/")
  rename(tab, [("Up: measure", "درجات")])
  for text in [drawn(text_of(tab, "#caption"))] + drawn_exports(tab) {
    expect text.contains("lower {drawn("درجات")} (−2.8 points per hour)")
  }

  var study = Example.grades.study()
  study.labels.up.name = "درجات"
  tab.click("Save to a file")
  expect tab.downloads()[1].text() == json.encode(study) and saved_study(tab) == study
  tab.click("Names and scales")
  expect tab.value("Up: measure") == "درجات" and tab.count(css("dialog input[dir=auto]")) == 8
}

// Each of the study's names is this with a number and "!", so the page itself writes none of its
// letters.
fn named(example: Example, stem: Str) -> Study {
  names = ["١", "٢", "٣", "٤", "٥", "٦", "٧", "٨"].map(number => Name("{stem} {number}!"))
  var study = example.study()
  (study.labels.people, study.labels.slope_unit) = (names[0], names[1])
  (study.labels.across.name, study.labels.up.name) = (names[2], names[3])
  study.labels.groups = [names[4], names[5], names[6], names[7]]
  study
}

// All that the page shows or exports. The browser wraps its own text, and the figure's is in lines.
fn every_line(tab: BrowserTab) -> List<Text> {
  tab.click("Copy caption")
  tab.press_in(board, "left")
  var lines = tab.texts(css("#figure text")) + download_svg_labels(tab)
  lines.extend([tab.copied() else "", tab.attribute(css("#figure"), "aria-label") else ""])
  lines.extend(tab.texts(css(".workbench")))
  for opener in ["Earlier studies", "How it works"] {
    tab.click(opener)
    lines.extend(tab.texts(css("[role=menu], dialog")))
    tab.press("escape")
  }

  lines.flat_map(text => text.lines().map(line => line.text()))
}

fn open_named(stem: Str, lens: Lens, layout: Layout) -> BrowserTab {
  study = named(if lens == :grouping { :grades } else { :hiring }, stem)
  tab = open_tab("/")
  tab.store(:local, "earlier", json.encode([study].list()))
  open_file(tab, study)
  tab.click(layout.label)
  tab
}

test "wherever a name is written, it reads in its own direction and moves nothing around it" {
  set_time_limit(2m)
  (stem, is_right_to_left) = each(
    ("אבג QX דה וז QQ חט יכל XX מנ", true),
    ("سهل QX متوسط Q صعب XX درجات", true),
    ("QX אבג דה XX וז חט Q יכל מנ", false),
    ("٢٣ ٤٥", false),
  )
  layout = each(Layout.all)
  lines = every_line(open_named(stem, each(Lens.all), layout))
  for line in lines { expect drawn(line) == rightly_drawn(line, is_right_to_left) }

  // The stacked figure is narrow enough that some of the long names are broken across lines.
  if layout == :stacked and stem.char_count() > 20 {
    expect lines.any(line => line.contains("!") and not line.contains(stem))
  }
}

test "a study whose names all run left to right gets no invisible marks" {
  var study = Example.grades.study()
  study.labels.groups = ["Fácil", "Μέτριο", "难 📈", "4"]
  tab = open_tab("/")
  open_file(tab, study)
  for line in every_line(tab) {
    for letter in line.chars { expect not unicode.is_default_ignorable(letter) }
  }
}
