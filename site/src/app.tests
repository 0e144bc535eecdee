import test_tabs { BrowserTab, css, open_tab }

with test_tabs

fn mark_count(tab: BrowserTab, name: Str) -> Int {
  outline = tab.attribute(css("#board [data-shape='{name}']"), "d") else ""
  outline.bytes.count(letter => letter == 'M')
}

test "the first example has a mark for each of its students" {
  tab = open_tab("/")
  for group in ["first", "second", "third"] {
    expect mark_count(tab, "surveyed {group}") + mark_count(tab, "missed {group}") == 150
  }

  expect tab.texts(css("#board text"))[..4] == ["0", "40", "2", "50"]
}
