// Lays out the figure for readers: everyone's chart and the chart of the groups or the survey, with
// the story above and below them.
import ./caption { caption, headline }
import ./chance { diagnose }
import ./comparison { Comparison, Lens, has_trend, parts_are_counted_once, trend_count }
import ./explanation { explanation }
import ./figure_key { Entry, key }
import ./formatting { people_text }
import ./frame { Frame }
import ./grid { Grid, Group, Reach }
import ./layout { Layout }
import ./lines { line_count, trend_lines }
import ./marks {
  average_radius, average_symbol, color_of, crowd_of, round_symbol, survey_paint, symbol_of,
}
import ./paragraphs { Column, Style }
import ./reasons { Reason, reason_for, sums_of }
import ./shapes { Area, Label, Picture, Shape, point }
import ./story { Story, story_of }
import ./study { Study }
import ./widths { fitted }

const subhead_style = Style { size: 21.0, above: 40.0, leading: 28.0, face: :headline }
const claim_style = Style { size: 19.0, above: 36.0, leading: 27.0, color: :soft_ink }
const caption_style = Style { size: 19.0, above: 43.0, leading: 27.0 }
const explanation_style = Style { ..caption_style, above: 39.0 }
const notice_style = Style { size: 13.0, above: 34.0, leading: 18.0, color: :soft_ink }
const credit_style = Style { ..notice_style, above: 24.0 }

// A figure may be passed on without its article, so it says this itself.
pub const disclaimer =
  "Made-up data, for illustration. Each mark is one person, and each line is a least-squares trend."

pub data Figure { story: Story, width: F64, height: F64, picture: Picture }

pub fn figure_of(study: Study, lens: Lens, layout: Layout = :side_by_side) -> Figure {
  // There are just as many lines as the grid has trends to show, with everyone's on both charts.
  claim line_count(result.picture)
    == (if has_trend(study.grid, :everyone) { 2 } else { 0 })
      + lens.parts().count(who => has_trend(study.grid, who))
  claim result.story.headline == headline(diagnose(study.grid, lens))
  claim result.story.caption == caption(diagnose(study.grid, lens), study.labels)
  claim result.story.explanation == match reason_for(study.grid, lens) {
    some(reason) => explanation(study, reason)
    none => ""
  }

  diagnosis = diagnose(study.grid, lens)
  found = diagnosis.comparison
  proof parts_are_counted_once(study.grid, lens)
  reason = reason_for(study.grid, lens)
  why = reason.map(it => explanation(study, it)) else ""
  story = story_of(diagnosis, why, study.labels, study.words)
  var column = Column { left: layout.margin, width: layout.text_room(), baseline: 18.0 }
  column.write(story.own_headline, headline_style(layout))
  column.write(story.claim_line, claim_style)
  column.write(
    story.headline,
    if story.own_headline.is_empty() { headline_style(layout) } else { subhead_style },
  )

  (first, second) = layout.frames_at(column.baseline + 68.0)
  var charts = chart_of_everyone(study, found, first)
  charts.add(
    if lens == :grouping {
      chart_of_groups(study, found, reason, second, layout)
    } else {
      chart_of_survey(study, found, reason, second, layout)
    }
  )

  column.baseline = charts.labels.map(label => label.y).max() else panic("a chart has no labels")
  column.write(story.caption, caption_style, has_names: true)
  column.write(story.explanation, explanation_style, has_names: true)
  column.write(disclaimer, notice_style)
  column.write(story.credit, credit_style)

  (width, height) = (layout.width, column.baseline + 30.0)
  paper = Area { x: 0.0, y: 0.0, width, height }
  var picture = Picture {
    shapes: [Shape { name: "paper", outline: paper.outline(), fill: :paper }],
  }

  picture.add(charts)
  picture.labels.extend(column.labels)
  Figure { story, width, height, picture }
}

fn headline_style(layout: Layout) -> Style {
  size = layout.headline_size
  Style { size, above: size + 14.0, leading: size + 8.0, face: :headline }
}

// This is what a reader would see who knew nothing of the groups or the survey.
fn chart_of_everyone(study: Study, found: Comparison, frame: Frame) -> Picture {
  claim line_count(result) == if found.overall.trend is none { 0 } else { 1 }

  crowds = Group.all.map(group => crowd_of(study.grid, frame, group, round_symbol))
  outline = crowds.map(crowd => crowd.surveyed + crowd.missed).join("")
  var picture =
    titled_axes(study, frame, "Everyone: {people_text(found.overall.people, study.labels)}")
  picture.shapes.push(Shape { name: "everyone", outline, fill: :gray, opacity: 0.7 })
  picture.add(trend_lines(study, [found.overall], frame))
  picture
}

fn chart_of_groups(
  study: Study,
  found: Comparison,
  reason: Reason?,
  frame: Frame,
  layout: Layout,
) -> Picture {
  claim line_count(result) == trend_count([found.overall] + found.parts)

  var picture = titled_axes(study, frame, "The same people, by group")
  var entries = List<Entry>()
  for group in Group.all {
    invariant line_count(picture) == 0

    if study.grid.total(:group(group)) == 0 { continue }
    crowd = crowd_of(study.grid, frame, group, symbol_of(group))
    sample = Shape {
      name: "group {group.name}",
      outline: symbol_of(group),
      fill: color_of(:group(group)),
      opacity: 0.8,
    }

    picture.shapes.push(Shape { ..sample, outline: crowd.surveyed + crowd.missed })
    entries.push(Entry { name: "{study.labels.group(group)}", sample })
  }

  compared: List<Group> = if reason is some(:groups(left, right)) { [left, right] } else { [] }
  rings = compared.map(group => average_area(study.grid, group, frame))
  picture.add(
    trend_lines(study, [found.overall] + found.parts, frame, keep_clear: rings, faint: :everyone)
  )
  if not rings.is_empty() {
    middles = rings.map(ring => point(ring.x + average_radius, ring.y + average_radius))
    outline = middles.map(middle => "M{middle}{average_symbol}").join("")
    picture.shapes.push(Shape { ..average_sample, outline })
    entries.push(Entry { name: "Group average", sample: average_sample })
  }

  picture.add(key(entries, frame, layout))
  picture
}

const average_sample = Shape {
  name: "average",
  outline: average_symbol,
  fill: :paper,
  stroke: :ink,
  width: 2.0,
}

// Where the mark of a group's average goes.
fn average_area(grid: Grid, group: Group, frame: Frame) -> Area {
  sums = sums_of(grid, :group(group))
  (column, row) = (F64(sums.x) / F64(sums.people), F64(sums.y) / F64(sums.people))
  (x, y) = (frame.x_of(column) - average_radius, frame.y_of(row) - average_radius)
  Area { x, y, width: 2.0 * average_radius, height: 2.0 * average_radius }
}

fn chart_of_survey(
  study: Study,
  found: Comparison,
  reason: Reason?,
  frame: Frame,
  layout: Layout,
) -> Picture {
  claim line_count(result) == trend_count([found.overall] + found.parts)

  crowds = Group.all.map(group => crowd_of(study.grid, frame, group, round_symbol))
  surveyed = Shape { name: "surveyed", outline: round_symbol, fill: :bronze, opacity: 0.75 }
  missed = Shape { name: "missed", outline: round_symbol, stroke: :gray, opacity: 0.6 }
  title = "Only those surveyed: {people_text(study.grid.total(:surveyed), study.labels)}"

  var picture = Picture { shapes: survey_paint(study.grid, frame) }
  picture.add(titled_axes(study, frame, title))
  picture.shapes.extend([
    Shape { ..missed, outline: crowds.map(crowd => crowd.missed).join("") },
    Shape { ..surveyed, outline: crowds.map(crowd => crowd.surveyed).join("") },
  ])
  if reason is some(:missed(blame)) {
    outline = frame.outline_of(blame.culprits.map(culprit => culprit.spot))
    picture.shapes.push(Shape { name: "blamed", outline, stroke: :alarm, width: 2.5 })
  }

  prove line_count(picture) == 0
  picture.add(trend_lines(study, [found.overall] + found.parts, frame, faint: :everyone))
  entries = [Entry { name: "Surveyed", sample: surveyed }, Entry { name: "Missed", sample: missed }]
  picture.add(key(entries + shades(study.grid), frame, layout))
  picture
}

// The key's entries for the shares that are painted, whether or not anyone is there.
fn shades(grid: Grid) -> List<Entry> {
  painted =
    Reach.all.filter(reach => reach != :nobody and grid.cells.any(cell => cell.reach == reach))
  if painted.is_empty() { return [] }
  [Entry { name: "Where the survey reached:" }] + painted.map(reach => Entry {
    name: reach.label,
    sample: Shape {
      name: "shade",
      outline: "m-6 -6h12v12h-12z",
      fill: marks.survey_color,
      opacity: marks.paint_opacity(reach),
    },
  })
}

fn titled_axes(study: Study, frame: Frame, title: Str) -> Picture {
  claim line_count(result) == 0

  label = Label {
    text: title,
    x: frame.left,
    y: frame.top - 16.0,
    size: 18.0,
    color: :ink,
    anchor: :start,
    face: :bold,
  }

  var picture = frame.axes(study.labels)
  picture.labels.push(fitted(label, frame.length()))
  picture
}
