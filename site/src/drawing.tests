import test_tabs { BrowserTab, css, open_tab }
import ./page_helpers { outline }

with test_tabs

fn looks_of(tab: BrowserTab, name: Str) -> List<Text> {
  shape = css("#board [data-shape='{name}']")
  ["fill", "stroke", "stroke-dasharray"].map(look => tab.attribute(shape, look) else "none")
}

test "on the board, the surveyed are solid, the missed are hollow and the survey's line is dashed" {
  tab = open_tab("/")
  tab.click(css("[data-lens=selection]"))
  expect looks_of(tab, "surveyed second") == ["#cf4a16", "none", "none"]
  expect looks_of(tab, "missed second") == ["#ffffff", "#cf4a16", "none"]
  expect looks_of(tab, "trend Everyone") == ["none", "#1f1d2b", "none"]
  expect looks_of(tab, "trend Surveyed") == ["none", "#8a5a00", "8.75 5.25"]
}

test "a group's marks have the color and the symbol of its row in the table" {
  tab = open_tab("/")
  for i, group in ["first", "second", "third"] {
    swatch = css(".trends tbody tr:nth-child({i + 2}) .swatch path")
    symbol =
      (tab.attribute(swatch, "d") else "").strip_prefix("M0 0") else panic("it has no symbol")
    expect outline(tab, "surveyed {group}").ends_with(symbol)
    expect tab.attribute(swatch, "fill") == looks_of(tab, "surveyed {group}")[0]
  }
}

test "the axes' names are below the board and beside it" {
  tab = open_tab("/")
  expect ["Study hours", "Grades"].map(
    name => tab.attribute(css("#board text", text: name), "transform") else ""
  ) == ["translate(344 606) rotate(0)", "translate(15 288) rotate(-90)"]
}
