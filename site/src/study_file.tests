import json
import test_tabs { open_tab }
import ./helpers { the_pair }
import ./page_helpers { not_a_study, open_example, open_text, saved_study, text_of, trend_rows }

with test_tabs

test "a saved file opens as the same study, in another browser" {
  tab = open_tab("/")
  open_example(tab, "Are good coders bad talkers?")
  tab.click("Save to a file")
  other = open_tab("/", browser: "laptop")
  open_text(other, tab.downloads()[0].text())
  expect trend_rows(other) == trend_rows(tab)
  expect text_of(other, "#headline") == "The survey gets the trend backwards"
}

test "a file that isn't a sound study is refused, and changes nothing" {
  tab = open_tab("/")
  tab.click("Save to a file")
  good = tab.downloads()[0].text()
  damaged = [
    "",
    good[..good.size - 9].text(),
    good.replace("[0,0,0,0]", "[26,0,0,0]"),
    good.replace(`"step":5`, `"step":-5`),
    good.replace(`,"Evening course"`, ""),
    good.replace(`"cells":[`, `"cells":[{},`),
  ]
  for text in damaged {
    fresh = open_tab("/")
    open_text(fresh, text)
    expect fresh.is_visible(not_a_study)
    expect fresh.is_disabled("Undo")
  }
}

test "a file of 1,000,000 bytes opens, and one that's a byte longer is refused" {
  padded = json.encode(the_pair()).pad_end(1_000_000)
  expect padded.size == 1_000_000
  (tab, other) = (open_tab("/"), open_tab("/", browser: "laptop"))
  open_text(tab, padded)
  expect saved_study(tab) == the_pair() and not tab.is_visible(not_a_study)
  open_text(other, "{padded} ")
  expect other.is_visible(not_a_study) and saved_study(other) is none
  expect trend_rows(other)[0] == "Everyone 450 −2.8"
}
