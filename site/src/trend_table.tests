import test_tabs { BrowserTab, css, open_tab }
import ./page_helpers { paint, text_of, trend_rows, wipe_board }

with test_tabs

// An arrow is known by its shaft. On a screen, y grows downward.
fn arrow_in_row(tab: BrowserTab, number: Int) -> Text {
  arrow = css(".trends tbody tr:nth-child({number}) .slope path")
  if tab.count(arrow) == 0 { return "none" }
  outline = tab.attribute(arrow, "d") else panic("an arrow has no outline")
  shafts = [("M7 17 17 7", "up"), ("M7 7l10 10", "down"), ("M5 12h14", "level")]
  shafts.first_where(((shaft, _)) => outline.contains(shaft))?.1 else outline
}

test "each arrow points the way that its slope goes, and only a reversed row stands out" {
  tab = open_tab("/")
  wipe_board(tab)
  paint(tab, "Easy course", [(0, 9), (1, 10)])
  paint(tab, "Medium course", [(4, 6), (5, 5)])
  paint(tab, "Evening course", [(9, 1), (10, 1)])

  // Everyone's slope is (6 * 78 - 29 * 32) / (6 * 223 - 29 * 29) rows, and a row is 5 points.
  expect trend_rows(tab) == [
    "Everyone 6 −4.6",
    "Easy course 2 reversed +5.0",
    "Medium course 2 −5.0",
    "Evening course 2 0",
    "Surveyed 0 No trend",
    "Missed 6 −4.6",
  ]
  expect List.filled_by(6, i => arrow_in_row(tab, i + 1))
    == ["down", "up", "down", "level", "none", "down"]
  expect text_of(tab, ".slope.reversed") == "reversed +5.0"
  expect text_of(tab, ".verdict.reversal") == "Partly reversed"

  // The empty third group has no row, so the fourth's color mustn't slip into its place.
  expect tab.attribute(css(".trends tbody tr:nth-child(4) .swatch path"), "fill") == "#a63f97"
}
