import json
import test_tabs { BrowserTab, TestFile, becomes_true, css }
import ./examples { Example }
import ./study { Study }
import ./words { Words }

pub const board = css("#board")

pub const not_saved = "Your changes couldn't be saved on this device."

pub const not_kept =
  "The study that was open couldn’t be kept under Earlier studies. Undo brings it back."

pub const not_a_study = "That file isn’t a study that was saved from this page."

// Moves the pointer to the middle of a cell, which may be off the grid.
pub fn point_at_cell(tab: BrowserTab, column: Int, row: Int) {
  tab.point_at(board, 91.0 + 46.0 * F64(column), 541.0 - 46.0 * F64(row))
}

pub fn dab(tab: BrowserTab, column: Int, row: Int) { drag(tab, [(column, row)]) }

pub fn drag(tab: BrowserTab, cells: [(Int, Int)]) {
  for i, (column, row) in cells {
    point_at_cell(tab, column, row)
    if i == 0 { tab.pointer_down() }
  }

  tab.pointer_up()
}

pub fn outline(tab: BrowserTab, name: Str) -> Text {
  tab.attribute(css("#board [data-shape='{name}']"), "d") else ""
}

// How many marks or cells a shape on the board is made of.
pub fn pieces(tab: BrowserTab, name: Str) -> Int {
  outline(tab, name).bytes.count(letter => letter == 'M')
}

pub fn marks_of(tab: BrowserTab, group: Str) -> Int {
  pieces(tab, "surveyed {group}") + pieces(tab, "missed {group}")
}

// Clears the first example away, and picks up the fine brush.
pub fn wipe_board(tab: BrowserTab) {
  tab.click("Clear grid")
  tab.click("Fine")
}

pub fn open_example(tab: BrowserTab, title: Str) {
  tab.click("Examples")
  tab.click(title)
}

pub fn open_file(tab: BrowserTab, study: Study) { open_text(tab, json.encode(study)) }

pub fn open_text(tab: BrowserTab, text: Str) {
  tab.add_file("study.json", "application/json", text.bytes)
  tab.type(css("input[type=file]"), "study.json")
}

pub fn saved_study(tab: BrowserTab) -> Study? {
  json.try_decode<Study>(try tab.stored(:local, "study"))
}

// The first example stands in until something is saved.
pub fn saved_or_first_study(tab: BrowserTab) -> Study {
  saved_study(tab) else Example.grades.study()
}

// What the menu of earlier studies lists, from the top.
pub fn earlier_studies(tab: BrowserTab) -> List<Text> {
  tab.click("Earlier studies")
  entries = tab.texts(css("[role=menuitem]:not(:disabled)"))
  tab.press("escape")
  entries
}

// How many people are in each study that the menu lists.
pub fn earlier_counts(tab: BrowserTab) -> List<Int> {
  earlier_studies(tab).filter_map(entry => entry.words().list().reversed()[1].to_int())
}

// The newest is at place 0.
pub fn open_earlier(tab: BrowserTab, place: Int) {
  tab.click("Earlier studies")
  tab.click(css("[role=menuitem]:nth-child({place + 1})"))
}

pub fn write_words(tab: BrowserTab, words: Words) {
  tab.click("Your words")
  tab.type("Headline", words.headline)
  tab.type("Claim being checked", words.checked_claim)
  tab.type("Credit", words.credit)
  tab.click("Save")
}

// Types into these fields of Names and scales, and saves them.
pub fn rename(tab: BrowserTab, entries: [(Str, Str)]) {
  tab.click("Names and scales")
  for (field, entry) in entries { tab.type(field, entry) }

  tab.click("Save")
}

pub fn choose_decimals(tab: BrowserTab, choice: Str) {
  rename(tab, [("Decimals in slopes", choice)])
}

pub fn paint(tab: BrowserTab, tool: Str, cells: [(Int, Int)]) {
  tab.click(tool)
  for (column, row) in cells { dab(tab, column, row) }
}

pub fn text_of(tab: BrowserTab, selector: Str) -> Text { tab.texts(css(selector)).join(" | ") }

pub fn open_lens(tab: BrowserTab) -> Text { text_of(tab, "[role=tab][aria-selected=true] strong") }

pub fn trend_rows(tab: BrowserTab) -> List<Text> { tab.texts(css(".trends tbody tr")) }

// All that the figure on the page says, as one line.
pub fn preview(tab: BrowserTab) -> Text { tab.texts(css("#figure text")).join(" ") }

// The picture takes a moment to make.
pub fn download_png(tab: BrowserTab) -> TestFile {
  tab.click("Download PNG")
  expect becomes_true(10s, () => tab.downloads().size == 1)
  tab.downloads()[0]
}

// Downloads the SVG, and gives the text of each label whose markup has this in it.
pub fn download_svg_labels(tab: BrowserTab, having: Str = "") -> List<Text> {
  count = tab.downloads().size
  tab.click("Download SVG")
  tab.downloads()[count]
    .text()
    .lines()
    .filter(line => line.starts_with("<text") and line.contains(having))
    .map(line => (line.cut('>').1 else "").cut('<').0.text())
}
