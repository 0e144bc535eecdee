// These download the PNG, and look in its pixels for what the figure says should be there.
import json
import test_tabs { css, open_tab }
import ./comparison { Lens }
import ./figure { figure_of }
import ./helpers {
  ends_of, middles_of, my_words, outline_of, outlines_of, person, uneven_step_study,
}
import ./layout { Layout }
import ./page_helpers { download_png }
import ./png_helpers { Bitmap, Pixel, read_png }
import ./shapes { Area, Color }
import ./study { Study }
import ./widths { likely_width }
import ./words { Words }

with test_tabs

// Everyone rises, while each group and the survey fall. Nobody is under a line or a tag.
const reversed_study = uneven_step_study([
  person(0, 2),
  person(0, 6),
  person(3, 0),
  person(3, 4, reach: :full),
  person(3, 10, reach: :full),
  person(8, 7, group: :second),
  person(8, 11, group: :second),
  person(10, 1, group: :second, reach: :full),
  person(10, 9, group: :second, reach: :full),
])

fn download(lens: Lens, layout: Layout = :side_by_side, words: Words = Words {}) -> Bitmap {
  tab = open_tab("/")
  tab.store(:local, "study", json.encode(Study { ..reversed_study, words }))
  tab.click(layout.label)
  tab.click(css("[data-lens={lens.name}]"))
  read_png(download_png(tab).body)
}

test "the PNG of a grouping has the figure's marks, lines and words" {
  set_time_limit(2m)
  (png, figure) = (download(:grouping), figure_of(reversed_study, :grouping))
  expect_marks(png, figure, "everyone", tint(:gray, 0.7))
  expect_marks(png, figure, "group first", tint(:blue, 0.8))
  expect_marks(png, figure, "group second", tint(:orange, 0.8))
  for (name, color) in [("Everyone", Color.ink), ("Art", :blue), ("Biology", :orange)] {
    expect share_of_line(png, figure, "trend {name}", color) == 1.0
  }

  expect_words(png, figure)
}

test "the PNG of a selection has solid and hollow marks, and a dashed line" {
  set_time_limit(2m)
  (png, figure) = (download(:selection), figure_of(reversed_study, :selection))
  expect_marks(png, figure, "surveyed", tint(:bronze, 0.75, over: tint(:highlighter, 0.8)))
  expect_marks(png, figure, "missed", white)
  for (x, y) in middles_of(outline_of(figure, "missed")) {
    expect pixel_at(png, x + 3.3, y).red < 225
  }

  // A dash is five eighths of its period, less what its ends lose to smoothing.
  expect 0.5 < share_of_line(png, figure, "trend Surveyed", :bronze) < 0.7
  expect share_of_line(png, figure, "trend Everyone", :ink) == 1.0
  expect_words(png, figure)
}

test "a stacked PNG has my words, and the outline of the blamed cell" {
  set_time_limit(2m)
  png = download(:selection, layout: :stacked, words: my_words)
  figure = figure_of(Study { ..reversed_study, words: my_words }, :selection, layout: :stacked)
  expect (png.width, png.height) == (pixels(figure.width), pixels(figure.height))
  [(x, y)] =
    middles_of(outline_of(figure, "blamed").replace("h", "m")) else panic("it isn't one cell")
  expect pixel_at(png, x, y).is_near(tint(:alarm, 1.0))
  expect_words(png, figure, layout: :stacked)
}

const white = Pixel { red: 255, green: 255, blue: 255 }

fn tint(color: Color, opacity: F64, over: Pixel = white) -> Pixel {
  hex = "{color.hex}"
  [red, green, blue] = [(1, over.red), (3, over.green), (5, over.blue)].map(((at, under)) => {
    level = hex[at..at + 2].parse_digits(16) else panic("that isn't a color")
    (F64(level) * opacity + F64(under) * (1.0 - opacity)).round().to_int_clamped(0, 255)
  }) else panic("a color has three parts")

  Pixel { red, green, blue }
}

// A browser rounds at each layer that it blends.
fn Pixel.is_near(self, other: Pixel) -> Bool {
  gaps = [@red - other.red, @green - other.green, @blue - other.blue]
  @alpha == other.alpha and gaps.all(gap => gap.abs() <= 2)
}

// In the figure's units, which are two pixels each.
fn pixel_at(png: Bitmap, x: F64, y: F64) -> Pixel { png.at(pixels(x), pixels(y)) }

fn pixels(units: F64) -> Int {
  (2.0 * units).floor().to_int() else panic("that isn't a place")
}

fn expect_marks(png: Bitmap, figure: Figure, name: Str, color: Pixel) {
  middles = middles_of(outline_of(figure, name))
  expect not middles.is_empty()
  expect middles.map(((x, y)) => pixel_at(png, x, y)).filter(each => not each.is_near(color)) == []
}

// How much of the first line of this name has this color, short of the end where its tag is.
fn share_of_line(png: Bitmap, figure: Figure, name: Str, color: Color) -> F64 {
  [from, to] = ends_of(outlines_of(figure, name)[0]) else panic("a line has two ends")
  places = List.filled_by(200, i => 0.05 + 0.7 * F64(i) / 200.0)
  colored = places.count(along => {
    (x, y) = (from.0 + along * (to.0 - from.0), from.1 + along * (to.1 - from.1))
    pixel_at(png, x, y).is_near(tint(color, 1.0))
  })

  F64(colored) / 200.0
}

// Each label has left its own color in both halves of its place. Apart from the words, the charts
// and the key, the picture is blank paper.
fn expect_words(png: Bitmap, figure: Figure, layout: Layout = :side_by_side) {
  labels = figure.picture.labels
  missing = labels.filter(label => {
    halves_of(room_for(label), label.is_sideways)
      .any(half => not has_color(png, half, tint(label.color, 1.0)))
  })

  expect missing.map(label => label.text) == []

  // A chart's title is its first label after the axes'.
  (first, second) = layout.frames_at(labels[16].y + 16.0)
  charts = [first, second].map(frame => {
    length = frame.length() + 8.0
    Area { x: frame.left - 4.0, y: frame.top - 4.0, width: length, height: length }
  })

  samples = figure.picture.shapes.filter(shape => shape.name == "key")
  key = samples
    .flat_map(sample => middles_of(sample.outline))
    .map(((x, y)) => Area { x: x - 9.0, y: y - 9.0, width: 18.0, height: 18.0 })

  // The headline's font differs from one machine to the next, so it gets its whole line.
  titles = labels
    .filter(label => label.face == :headline)
    .map(label => Area { ..room_for(label), width: layout.text_room() + 2.0 })
  expect first_stray_pixel(png, labels.map(room_for) + charts + key + titles) is none
}

fn first_stray_pixel(png: Bitmap, allowed: [Area]) -> (Int, Int)? {
  for y in 0..png.height {
    var is_allowed = List.filled(png.width, false)
    for area in allowed.filter(each => pixels(each.y) <= y <= pixels(each.y + each.height)) {
      for x in pixels(area.x)..pixels(area.x + area.width) { is_allowed[x] = true }
    }

    for x in 0..png.width {
      if not is_allowed[x] and png.at(x, y) != white { return (x, y) }
    }
  }

  none
}

fn halves_of(area: Area, is_sideways: Bool) -> List<Area> {
  if is_sideways {
    half = Area { ..area, height: area.height / 2.0 }
    [half, Area { ..half, y: area.y + half.height }]
  } else {
    half = Area { ..area, width: area.width / 2.0 }
    [half, Area { ..half, x: area.x + half.width }]
  }
}

fn room_for(label: Label) -> Area {
  length = likely_width(label.text, label.size, face: label.face) + 4.0
  before = match label.anchor {
    :start => 2.0
    :middle => length / 2.0
    :end => length - 2.0
  }

  thickness = 1.3 * label.size
  if label.is_sideways {
    Area { x: label.x - label.size, y: label.y + before - length, width: thickness, height: length }
  } else {
    Area { x: label.x - before, y: label.y - label.size, width: length, height: thickness }
  }
}

fn has_color(png: Bitmap, area: Area, color: Pixel) -> Bool {
  for y in pixels(area.y)..pixels(area.y + area.height) {
    for x in pixels(area.x)..pixels(area.x + area.width) {
      if png.at(x, y).is_near(color) { return true }
    }
  }

  false
}
