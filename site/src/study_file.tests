import test_tabs { css, open_tab }
import ./page_helpers { open_example, text_of, trend_rows }

with test_tabs

test "a saved file opens as the same study, in another browser" {
  tab = open_tab("/")
  open_example(tab, "Are good coders bad talkers?")
  tab.click("Save to a file")
  other = open_tab("/", browser: "laptop")
  other.add_file("study.json", "application/json", tab.downloads()[0].body)
  other.type(css("input[type=file]"), "study.json")
  expect trend_rows(other) == trend_rows(tab)
  expect text_of(other, "#headline") == "The survey gets the trend backwards"
}

test "a file that isn't a sound study is refused, and changes nothing" {
  tab = open_tab("/")
  tab.click("Save to a file")
  good = tab.downloads()[0].text()
  damaged = [
    "",
    good[..good.size - 9].text(),
    good.replace("[0,0,0,0]", "[26,0,0,0]"),
    good.replace(`"step":5`, `"step":-5`),
    good.replace(`,"Evening course"`, ""),
    good.replace(`"cells":[`, `"cells":[{},`),
  ]
  for text in damaged {
    fresh = open_tab("/")
    fresh.add_file("study.json", "application/json", text.bytes)
    fresh.type(css("input[type=file]"), "study.json")
    expect fresh.is_visible("That file isn’t a study that was saved from this page.")
    expect fresh.is_disabled("Undo")
  }
}
