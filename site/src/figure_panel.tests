import test_tabs { becomes_true, css, open_tab }
import ./helpers { four_in_a_row, my_words, the_pair, unit_step_study, wealthy_pair }
import ./page_helpers {
  dab, download_png, download_svg_labels, open_example, open_file, open_lens, paint, preview,
  text_of, trend_rows, write_words,
}
import ./words { Words }

with test_tabs

test "the SVG file is the figure that's shown, for the tab that's chosen" {
  tab = open_tab("/")
  dab(tab, 0, 0)
  tab.click(css("[data-lens=selection]"))
  tab.click("Download SVG")
  [file] = tab.downloads() else panic("there isn't just one file")
  expect file.name == "who-got-counted-selection.svg"
  expect file.text().contains("<desc>{text_of(tab, "#caption")}</desc>")
  expect file.text().contains("Everyone: 455 students")
  shapes = ["everyone", "surveyed", "missed", "trend Surveyed"].map(name => "[data-shape='{name}']")
  both_lines = ["1", "0.35"].map(opacity => "[data-shape='trend Everyone'][opacity='{opacity}']")
  for shape in shapes + both_lines {
    outline = tab.attribute(css("#figure {shape}"), "d") else panic("it isn't drawn")
    expect file.text().contains("<path d=\"{outline}\"")
  }
}

test "the PNG file is twice the figure's size" {
  tab = open_tab("/")
  file = download_png(tab)
  expect file.name == "who-got-counted-grouping.png" and file.body[1..4] == "PNG".bytes
  expect (file.body.be32(16), file.body.be32(20)) == (some(2160), some(2 * 853))
}

test "the explanation is shown and copied, and the copy says that the data is made up" {
  tab = open_tab("/")
  open_example(tab, "Are good coders bad talkers?")
  explanation = "Compared with those surveyed, those missed average lower coding scores (66.1 against 82.1) and lower interview scores (65.8 against 82.2). Reaching the 16 applicants missed in the outlined cell would make the survey’s slope +0.28."
  expect preview(tab).contains("{text_of(tab, "#caption")} {explanation}")
  expect (tab.attribute(css("#figure"), "aria-label") else "").ends_with(explanation)
  tab.click("Copy caption")
  expect tab.copied()
    == "The survey gets the trend backwards. {text_of(tab, "#caption")} {explanation} (Made-up data, for illustration.)"
  expect tab.is_visible("The caption is copied.")
}

test "my words are copied and exported in their order, and stay when the verdict changes" {
  tab = open_tab("/")
  open_file(tab, the_pair())
  write_words(tab, Words { ..my_words, headline: " Does studying hurt? " })
  for button in ["Copy caption", "Download SVG"] { tab.click(button) }

  explanation = "Compared with “Art”, “Biology” averages higher study hours (6.0 against 2.0) and lower grades (5.0 against 9.0)."
  own = "Every group runs against the overall trend. {text_of(tab, "#caption")} {explanation} (Made-up data, for illustration.)"
  expect tab.copied()
    == "Does studying hurt?\nThe claim: “More hours, worse grades”\n{own}\nR&D <desk>"
  expect tab.downloads()[0].text().contains(">R&amp;D &lt;desk&gt;</text>")
  expect not tab.downloads()[0].text().contains("<desk>")

  tab.click("Undo")
  tab.click("Copy caption")
  expect tab.copied() == own

  for button in ["Redo", "Erase people", "Broad"] { tab.click(button) }

  for (column, row) in [(5, 4), (6, 5)] { dab(tab, column, row) }

  expect tab.texts(css("#figure text"))
    .join("|")
    .contains(
      "|Does studying hurt?|The claim: “More hours, worse grades”|No group reverses the trend|"
    )
}

test "a claim that has its own quotation marks gets no more, and is kept as it was typed" {
  (typed, line) = each(
    ("“More hours, worse grades”", "The claim: “More hours, worse grades”"),
    (`"More hours, worse grades"`, `The claim: "More hours, worse grades"`),
    ("More hours, worse grades", "The claim: “More hours, worse grades”"),
    (`"Swots" get worse grades`, `The claim: “"Swots" get worse grades”`),
  )
  tab = open_tab("/")
  write_words(tab, Words { checked_claim: typed })
  expect tab.texts(css("#figure text")).has(line)
  tab.click("Copy caption")
  expect tab.copied()?.starts_with("{line}\nEvery group") == true
  tab.click("Your words")
  expect tab.value("Claim being checked") == typed
}

test "a reversal by chance is called that on the page, in the figure and in the exports" {
  tab = open_tab("/")
  open_file(tab, unit_step_study(four_in_a_row(:half, :half)))
  expect text_of(tab, "[data-lens=selection]") == "Selection Reversed"
  expect trend_rows(tab)[0] == "Everyone 4 +1.0"
    and trend_rows(tab)[2] == "Surveyed 2 reversed −2.0"
  expect tab.count(css(".culprits tbody tr")) == 1

  (title, text) = (text_of(tab, "#headline"), text_of(tab, "#caption"))
  expect title == "By chance, the survey gets the trend backwards"
  expect text.ends_with(
    "(−2.0 points per hour). Both are true, but the difference is down to chance."
  )
  expect preview(tab).contains("{title} {text}")
  for button in ["Copy caption", "Download SVG"] { tab.click(button) }

  expect tab.copied() == "{title}. {text} (Made-up data, for illustration.)"
  expect tab.downloads()[0].text().contains("<title>{title}</title>\n<desc>{text}</desc>")
}

test "two holes that are painted in a fair survey aren't put down to chance" {
  tab = open_tab("/")
  open_example(tab, "Can you flip this one?")
  tab.click("Broad")
  paint(tab, "None of them", [(8, 0), (3, 8)])
  expect text_of(tab, "[data-lens=selection]") == "Selection Reversed"
  expect trend_rows(tab)[0] == "Everyone 480 −0.28"
    and trend_rows(tab).has("Surveyed 173 reversed +0.0093")
  expect text_of(tab, "#headline") == "The survey gets the trend backwards"
  expect text_of(tab, "#caption").ends_with("Both are true. The difference is who got counted.")

  explanation = "Compared with those surveyed, those missed average lower screen hours (2.89 against 3.26) and higher sleep hours (8.13 against 7.88). Reaching the 8 teenagers missed in the outlined cell would make the survey’s slope −0.060."
  expect preview(tab).contains(explanation)

  // The second grid begins at (620, 132), and its cells are 35 wide.
  expect tab.attribute(css("#figure [data-shape=blamed]"), "d") == "M725.0 237.0h35v35h-35z"
}

test "the example in README.md goes as it says" {
  tab = open_tab("/")
  open_example(tab, "Can you flip this one?")
  expect text_of(tab, "#headline") == "No group reverses the trend"
  for button in ["None of them", "Broad"] { tab.click(button) }

  expect open_lens(tab) == "Selection"
  dab(tab, 8, 0)
  expect text_of(tab, "#readout p").starts_with("Screen hours 4 to 4.5, sleep hours 5 to 5.5:")
  dab(tab, 3, 8)
  expect text_of(tab, "#readout p").starts_with("Screen hours 1.5 to 2, sleep hours 9 to 9.5:")
  expect download_png(tab).name == "who-got-counted-selection.png"
  expect preview(tab).contains(
    "The survey gets the trend backwards "
      + "Among all 480 teenagers, those with higher screen hours tend to have lower sleep hours (−0.28 hours per screen hour). "
      + "The survey reached 173 of them and missed 307. "
      + "Yet among the surveyed, those with higher screen hours tend to have very slightly higher sleep hours (+0.0093 hours per screen hour). "
      + "Both are true. The difference is who got counted."
  )
}

test "axes in the millions are shortened, on the grid and in the exports" {
  tab = open_tab("/")
  open_file(tab, wealthy_pair())

  // The two axes' numbers are drawn in turn.
  numbers = "0 1M 500k 3M 1M 5M 1.5M 7M 2M 9M 2.5M 11M 3M 13M"
  expect tab.texts(css("#board text[font-size='13']"))[..14].join(" ") == numbers
  expect download_svg_labels(tab, having: `font-size="13"`)[..28].join(" ") == "{numbers} {numbers}"
}

test "an empty grid can't be exported" {
  tab = open_tab("/")
  expect not tab.is_disabled("Download PNG")
  tab.click("Clear grid")
  expect ["Download PNG", "Download SVG", "Copy caption"].all(button => tab.is_disabled(button))
}

test "the Export link brings the downloads into view, and keeps Undo" {
  tab = open_tab("/")
  dab(tab, 0, 0)
  expect tab.bounding_box("Download PNG").y > 800.0
  tab.click("Export")
  expect becomes_true(5s, () => tab.bounding_box("Download PNG").y < 400.0)
  expect tab.is_enabled("Undo")
}
