// These look at the figure on the page, where the browser has measured its text.
import test_tabs { BoundingBox, BrowserTab, css, open_blank_tab, open_tab }
import ./comparison { Lens, telling_lens }
import ./examples { Example }
import ./figure { figure_of }
import ./grid { Reach, Spot }
import ./helpers { longest_words }
import ./names { Name }
import ./page_helpers { download_png, open_example, open_file, text_of }
import ./study { Study }
import ./words { Words }

with test_tabs

fn open_window(width: Int) -> BrowserTab {
  tab = open_blank_tab()
  tab.resize(width, 800)
  tab.visit("/")
  tab
}

fn chosen(tab: BrowserTab) -> Text { text_of(tab, "[aria-label=Layout] [aria-pressed=true]") }

test "the page starts stacked just in a window under 600 pixels wide" {
  expect [599, 600].map(width => chosen(open_window(width))) == ["Stacked", "Side by side"]
}

test "the layout names the files, and is neither saved nor a step of Undo" {
  tab = open_tab("/")
  tab.click("Stacked")
  tab.click("Download SVG")
  [file] = tab.downloads() else panic("there isn't just one file")
  expect file.name == "who-got-counted-grouping-stacked.svg"
  expect file.text().contains(`viewBox="0 0 460 `) and chosen(tab) == "Stacked"
  expect tab.is_disabled("Undo") and tab.stored_keys(:local) == []
  tab.reload()
  expect chosen(tab) == "Side by side"
}

test "a phone's PNG is stacked" {
  tab = open_window(360)
  file = download_png(tab)
  expect file.name == "who-got-counted-grouping-stacked.png" and file.body.be32(16) == 920
}

// Each piece of text in the figure, with its size on the screen.
fn sizes_in(tab: BrowserTab) -> List<(Text, F64)> {
  scale = tab.bounding_box(css("#figure")).width / Layout.stacked.width
  texts = tab.texts(css("#figure text"))
  List.filled_by(texts.size, i => {
    size = tab.attribute(css("#figure text:nth-of-type({i + 1})"), "font-size")?.to_float()
    (texts[i], scale * (size else panic("it has no size")))
  })
}

test "on a phone, the caption and explanation are at least 13 pixels in size, and the rest at least 9" {
  set_time_limit(2m)
  tab = open_window(360)
  example = each(Example.grades, Example.hiring)
  open_example(tab, example.title)
  expect not tab.overflows_horizontally(css("html"))
  sizes = sizes_in(tab)
  expect sizes.filter(((_, size)) => size < 9.0) == []
  large = sizes.filter(((_, size)) => size >= 13.0).map(((text, _)) => text).join(" ")
  story = figure_of(example.study(), telling_lens(example.study().grid)).story
  expect large.ends_with("{story.caption} {story.explanation}")
}

fn expect_nothing_cut_off_or_covered(tab: BrowserTab) {
  (figure, texts) = (tab.bounding_box(css("#figure")), tab.texts(css("#figure text")))
  boxes = tab.bounding_boxes(css("#figure text"))
  var outside = List<Text>(), covered = List<(Text, Text)>()
  for i, box in boxes {
    is_inside = figure.x <= box.x
      and box.x + box.width <= figure.x + figure.width
      and figure.y <= box.y
      and box.y + box.height <= figure.y + figure.height
    if not is_inside { outside.push(texts[i]) }

    // A browser rounds a box's ascent and descent to whole pixels, so blank edges can just meet.
    unrounded = BoundingBox { ..box, y: box.y + 0.5, height: box.height - 1.0 }
    for earlier in 0..i {
      if boxes[earlier].overlaps(unrounded) { covered.push((texts[earlier], texts[i])) }
    }
  }

  expect outside == [] and covered == []
}

test "the longest words and names are all inside the figure, and none runs over another" {
  set_time_limit(2m)
  (example, letter) = (each(Example.grades, Example.hiring, Example.exercise), each("W", "n"))
  var study = Study { ..example.study(), words: longest_words }
  study.labels.groups = ["a", "b", "c", "d"].map(last => Name(letter.repeat(31) + last))
  for i, reach in Reach.all { study.grid.set_reach(Spot { column: i, row: 0 }, reach) }

  tab = open_window(360)
  open_file(tab, study)
  for layout in Layout.all {
    tab.click(layout.label)
    for lens in Lens.all {
      tab.click(css("[data-lens={lens.name}]"))
      expect_nothing_cut_off_or_covered(tab)
      if letter != "W" {
        mine = tab.texts(css("#figure text")).filter(text => not text.starts_with("Where"))
        expect mine.join("").bytes.count(byte => byte == 'W') == 370
      }
    }
  }
}

test "so are lines that are full of other wide letters and signs" {
  set_time_limit(3m)
  tab = open_tab("/")
  for letter in "rtI@&O+<—…ÆẄŒЖШщдΩωسא漢한📈→‰Ⅷﷺ".chars {
    (headline, checked_claim, credit) =
      ("{letter}".repeat(90), "{letter}".repeat(200), "{letter}".repeat(80))
    open_file(tab, Study {
      ..Example.grades.study(),
      words: Words { headline, checked_claim, credit },
    })

    for layout in Layout.all {
      tab.click(layout.label)
      expect_nothing_cut_off_or_covered(tab)
    }
  }
}
