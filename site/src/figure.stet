// Lays out the figure for readers: a headline, everyone's chart beside the chart of the groups or
// the survey, and a caption.
import ./caption { caption, headline }
import ./comparison { Comparison, Lens, compare, has_trend, parts_are_counted_once, trend_count }
import ./frame { Frame, bottom_margin, left_margin }
import ./grid { Group }
import ./lines { line_count, trend_lines }
import ./marks { color_of, crowd_of, round_symbol, survey_paint, symbol_of }
import ./shapes { Area, Label, Picture, Shape, point, text_width, wrapped }
import ./study { Study }
import ./wording { people_text }

pub const figure_width = 1080.0

const margin = 40.0
const text_room = figure_width - 2.0 * margin
const left_chart = Frame { left: margin + left_margin - 10.0, top: 132.0, cell: 35.0 }
const right_chart = Frame { ..left_chart, left: figure_width - margin - left_chart.length() }
const key_y = left_chart.top + left_chart.length() + bottom_margin + 24.0
const caption_size = 19.0
const caption_leading = 27.0

// A figure may be passed on without its article, so it says this itself.
pub const disclaimer =
  "Made-up data, for illustration. Each mark is one person, and each line is a least-squares trend."

pub data Figure { headline: Text, caption: Text, height: F64, picture: Picture }

pub fn figure_of(study: Study, lens: Lens) -> Figure {
  // There are just as many lines as the grid has trends to show.
  claim line_count(result.picture)
    == (if has_trend(study.grid, :everyone) { 1 } else { 0 })
      + lens.parts().count(who => has_trend(study.grid, who))
  claim result.headline == headline(compare(study.grid, lens), study.grid)
  claim result.caption == caption(compare(study.grid, lens), study.grid, study.labels)

  found = compare(study.grid, lens)
  proof parts_are_counted_once(study.grid, lens)
  (title, text) = (headline(found, study.grid), caption(found, study.grid, study.labels))
  var words = [
    Label {
      text: title,
      x: margin,
      y: 64.0,
      size: 32.0,
      color: :ink,
      anchor: :start,
      face: :headline,
    },
  ].list()
  var y = key_y + 16.0
  for line in wrapped(text, caption_size, text_room) {
    y += caption_leading
    words.push(Label { text: line, x: margin, y, size: caption_size, color: :ink, anchor: :start })
  }

  words.push(Label { text: disclaimer, x: margin, y: y + 34.0, anchor: :start })
  height = y + 64.0
  paper = Area { x: 0.0, y: 0.0, width: figure_width, height }
  var picture = Picture {
    shapes: [Shape { name: "paper", outline: paper.outline(), fill: :paper }],
  }

  picture.add(chart_of_everyone(study, found))
  picture.add(
    if lens == :grouping { chart_of_groups(study, found) } else { chart_of_survey(study, found) }
  )
  picture.labels.extend(words)
  Figure { headline: title, caption: text, height, picture }
}

// This is what a reader would see who knew nothing of the groups or the survey.
fn chart_of_everyone(study: Study, found: Comparison) -> Picture {
  claim line_count(result) == if found.overall.trend is none { 0 } else { 1 }

  crowds = Group.all.map(group => crowd_of(study.grid, left_chart, group, round_symbol))
  outline = crowds.map(crowd => crowd.surveyed + crowd.missed).join("")
  var picture =
    titled_axes(study, left_chart, "Everyone: {people_text(found.overall.people, study.labels)}")
  picture.shapes.push(Shape { name: "everyone", outline, fill: :gray, opacity: 0.7 })
  picture.add(trend_lines(study, [found.overall], left_chart))
  picture
}

fn chart_of_groups(study: Study, found: Comparison) -> Picture {
  claim line_count(result) == trend_count(found.parts)

  var picture = titled_axes(study, right_chart, "The same people, by group")
  var entries = List<(Text, Shape)>()
  for group in Group.all {
    invariant line_count(picture) == 0

    if study.grid.total(:group(group)) == 0 { continue }
    crowd = crowd_of(study.grid, right_chart, group, symbol_of(group))
    sample = Shape {
      name: "group {group.name}",
      outline: symbol_of(group),
      fill: color_of(group),
      opacity: 0.8,
    }

    picture.shapes.push(Shape { ..sample, outline: crowd.surveyed + crowd.missed })
    entries.push((study.labels.group(group), sample))
  }

  picture.add(trend_lines(study, found.parts, right_chart))
  picture.add(key(entries))
  picture
}

fn chart_of_survey(study: Study, found: Comparison) -> Picture {
  claim line_count(result) == trend_count(found.parts)

  crowds = Group.all.map(group => crowd_of(study.grid, right_chart, group, round_symbol))
  surveyed = Shape { name: "surveyed", outline: round_symbol, fill: :bronze, opacity: 0.75 }
  missed = Shape { name: "missed", outline: round_symbol, stroke: :gray, opacity: 0.6 }
  reached = Shape { name: "reached", outline: "m-6 -6h12v12h-12z", fill: marks.survey_color }
  title = "Only those surveyed: {people_text(study.grid.total(:surveyed), study.labels)}"

  var picture = Picture { shapes: survey_paint(study.grid, right_chart) }
  picture.add(titled_axes(study, right_chart, title))
  picture.shapes.extend([
    Shape { ..missed, outline: crowds.map(crowd => crowd.missed).join("") },
    Shape { ..surveyed, outline: crowds.map(crowd => crowd.surveyed).join("") },
  ])
  picture.add(trend_lines(study, found.parts, right_chart))
  picture.add(key([
    ("Surveyed", surveyed),
    ("Missed", missed),
    ("Where the survey reached", reached),
  ]))
  picture
}

fn titled_axes(study: Study, frame: Frame, title: Str) -> Picture {
  claim line_count(result) == 0

  label = Label {
    text: title,
    x: frame.left,
    y: frame.top - 16.0,
    size: 18.0,
    color: :ink,
    anchor: :start,
    face: :bold,
  }

  var picture = frame.axes(study.labels)
  picture.labels.push(label.fitted(frame.length()))
  picture
}

// A row of symbols and their names, which ends at the right margin.
fn key(entries: [(Text, Shape)]) -> Picture {
  claim line_count(result) == 0

  var picture = Picture {}, x = figure_width - margin
  for (name, sample) in reverse entries {
    label = Label { text: name, x: 0.0, y: key_y, size: 14.0, anchor: :start }.fitted(
      text_room / 4.0 - 36.0
    )
    x -= text_width(name, label.size)
    picture.labels.push(Label { ..label, x })
    picture.shapes.push(Shape {
      ..sample,
      name: "key",
      outline: "M{point(x - 12.0, key_y - 5.0)}{sample.outline}",
    })

    x -= 36.0
  }

  picture
}
