import ./culprits { blame }
import ./examples { Example }
import ./grid { Grid, Spot, Who, all_spots }
import ./helpers {
  Person, four_in_a_row, middles_of, misleading_survey, missed_corners, my_words, outline_of,
  person, the_pair, two_rising_groups, uneven_step_study, without_spaces,
}
import ./names { Name }
import ./study { Decimals, Labels, Measure }
import ./words { Words }

const left_chart = Layout.side_by_side.frames_at(132.0).0
const right_chart = Layout.side_by_side.frames_at(132.0).1

fn marks_in(figure: Figure, name: Str) -> Int {
  outline_of(figure, name).bytes.count(letter => letter == 'M')
}

fn line_names(figure: Figure) -> List<Text> {
  figure.picture.shapes.filter_map(shape => shape.name.strip_prefix("trend ")?.text())
}

fn words_in(figure: Figure) -> Text { figure.picture.labels.map(label => label.text).join(" ") }

test "the grouping figure has everyone on the left, and each group on the right" {
  figure = figure_of(uneven_step_study(two_rising_groups()), :grouping)
  expect ["everyone", "group first", "group second"].map(name => marks_in(figure, name))
    == [4, 2, 2]
  expect line_names(figure) == ["Everyone", "Everyone", "Art", "Biology"]
  expect outline_of(figure, "trend Everyone") == "M136.5 217.4L339.5 396.6M658.5 217.4L861.5 396.6"
  expect outline_of(figure, "trend Biology") == "M798.5 408.5L861.5 345.5"
  expect words_in(figure).contains("Everyone: 4 pupils") and not words_in(figure).contains("Civics")
}

test "the selection figure has everyone on the left, and the survey on the right" {
  figure = figure_of(uneven_step_study(misleading_survey() + [person(1, 1)]), :selection)
  expect ["everyone", "surveyed", "missed", "reach full"].map(name => marks_in(figure, name))
    == [5, 2, 3, 2]
  expect line_names(figure) == ["Everyone", "Everyone", "Surveyed"]
  expect outline_of(figure, "trend Surveyed") == "M798.5 310.5L861.5 373.5"
  expect words_in(figure).contains("Only those surveyed: 2 pupils")
}

test "people in one column get no line" (lens: Lens) {
  figure =
    figure_of(uneven_step_study([person(3, 1, reach: :full), person(3, 9, reach: :full)]), lens)
  expect line_names(figure) == []
}

test "every figure has its whole caption and says that it's made up" (
  people: List<Person>,
  lens: Lens,
) {
  figure = figure_of(uneven_step_study(people), lens)
  story = figure.story
  parts = [story.headline, story.caption, story.explanation, disclaimer].filter(part => part != "")
  expect words_in(figure).ends_with(parts.join(" "))
  expect figure.picture.labels.all(label => 0.0 < label.y < figure.height)
}

test "a figure can be made with any names, scales and words that the form allows" (
  people: List<Person>,
  across: Measure,
  up: Measure,
  names: [Name; 6],
  slope_decimals: Decimals?,
  words: Words,
  lens: Lens,
  layout: Layout,
) {
  labels = Labels {
    people: names[0],
    slope_unit: names[1],
    slope_decimals,
    across,
    up,
    groups: names[2..].list(),
  }

  figure = figure_of(
    Study { ..uneven_step_study(people), labels: labels.trimmed(), words },
    lens,
    layout: layout,
  )
  expect figure.picture.shapes.all(shape => not shape.outline.contains("NaN"))
  for label in figure.picture.labels {
    expect 0.0 < label.x < figure.width and 0.0 < label.y < figure.height and label.size > 0.0
  }
}

test "the decimals in slopes change nothing that's drawn, and no word of a figure but its slopes" (
  others: List<Person>,
  places: Decimals,
  lens: Lens,
  layout: Layout,
) {
  var study = uneven_step_study(
    others + if lens == :grouping { two_rising_groups() } else { missed_corners(12, 9, 9) }
  )
  automatic = figure_of(study, lens, layout: layout)
  study.labels.slope_decimals = places
  chosen = figure_of(study, lens, layout: layout)

  // The first shape is the paper, which grows if the caption takes another line.
  expect chosen.picture.shapes[1..] == automatic.picture.shapes[1..]
  expect without_slopes(chosen) == without_slopes(automatic)
}

// A slope is known by its sign, since this study has no average or axis below zero.
fn without_slopes(figure: Figure) -> List<Str> {
  figure.picture.labels
    .flat_map(label => label.text.words().list())
    .filter(word => not word.contains("+") and not word.contains("−"))
}

test "a person is in the same cell of both charts" {
  study = uneven_step_study([person(2, 9, reach: :full)])
  for (lens, name) in [(Lens.grouping, "group first"), (:selection, "surveyed")] {
    figure = figure_of(study, lens)
    for (frame, shape) in [(left_chart, "everyone"), (right_chart, name)] {
      spots = middles_of(outline_of(figure, shape)).filter_map(((x, y)) => frame.spot_at(x, y))
      expect spots == [Spot { column: 2, row: 9 }]
    }
  }
}

// Reads the key as a reader would. Each symbol is named by the first words to its right, and stands
// for the shapes that look like it.
fn key_of(figure: Figure) -> List<(Text, List<Text>)> {
  (shapes, labels) = (figure.picture.shapes, figure.picture.labels)
  samples = shapes.filter(shape => shape.name == "key")
  in_order = samples.sorted_by(sample => {
    (x, y) = middles_of(sample.outline)[0]
    (y, x)
  })

  in_order.map(sample => {
    (x, y) = middles_of(sample.outline)[0]
    beside = labels.filter(label => (label.y - y).abs() < 8.0 and x < label.x < x + 20.0)
    alike = shapes.filter(shape => shape.name != "key" and looks_like(shape, sample))
    (beside.map(label => label.text).join(" "), alike.map(shape => shape.name))
  })
}

fn looks_like(shape: Shape, sample: Shape) -> Bool {
  symbol = sample.outline.cut('m').1 else panic("a sample has no symbol")
  (shape.fill, shape.stroke, shape.opacity) == (sample.fill, sample.stroke, sample.opacity)
    and (shape.outline.ends_with(symbol)
      or shape.name.starts_with("reach") and not shape.outline.is_empty())
}

test "the key names the marks of the surveyed, which are solid, and of the missed" {
  figure = figure_of(uneven_step_study(misleading_survey()), :selection)
  expect key_of(figure)
    == [("Surveyed", ["surveyed"]), ("Missed", ["missed"]), ("All of them", ["reach full"])]
  marks = figure.picture.shapes.filter(shape => shape.name is "surveyed" | "missed")
  expect marks.filter(shape => shape.fill is not none).map(shape => shape.name) == ["surveyed"]
}

test "the key names each group that has people by its own marks" {
  people = two_rising_groups() + [person(9, 9, group: :fourth)]
  expect key_of(figure_of(uneven_step_study(people), :grouping)) == [
    ("Art", ["group first"]),
    ("Biology", ["group second"]),
    ("Drama", ["group fourth"]),
    ("Group average", ["average"]),
  ]
}

test "each cell of each chart has a mark for each of its people" (people: List<Person>) {
  study = uneven_step_study(people)
  (by_survey, by_group) = (figure_of(study, :selection), figure_of(study, :grouping))
  expect_marks(by_survey, "everyone", left_chart, study.grid, :everyone)
  expect_marks(by_survey, "surveyed", right_chart, study.grid, :surveyed)
  expect_marks(by_survey, "missed", right_chart, study.grid, :missed)
  expect_marks(by_group, "everyone", left_chart, study.grid, :everyone)
  for group in Group.all {
    expect_marks(by_group, "group {group.name}", right_chart, study.grid, :group(group))
  }
}

fn expect_marks(figure: Figure, name: Str, frame: Frame, grid: Grid, who: Who) {
  spots = middles_of(outline_of(figure, name)).map(((x, y)) => frame.spot_at(x, y))
  expect spots.size == grid.total(who)
  expect all_spots.all(spot => spots.count(each => each == spot) == grid.count(spot, who))
}

fn label_with(figure: Figure, start: Str) -> Label {
  figure.picture.labels.first_where(label => label.text.starts_with(start))
    else panic("nothing begins with {start}")
}

test "the figure reads from my headline down to my credit, and the page's headline is smaller" {
  figure = figure_of(Study { ..the_pair(), words: my_words }, :grouping)
  labels = [
    "Does studying hurt?",
    "The claim: “More hours, worse grades”",
    "Every group runs against the overall trend",
    "Everyone: 36 pupils",
    "Study hours",
    "Among all 36 pupils",
    "Compared with “Art”",
    "Made-up data",
    "R&D <desk>",
  ].map(start => label_with(figure, start))
  for i in 1..labels.size { expect labels[i].y - labels[i - 1].y > labels[i].size }

  expect labels[2].size < labels[0].size and labels[8].y < figure.height
}

test "a blank line takes no room, and only my headline makes the page's smaller" {
  plain = figure_of(the_pair(), :grouping)
  blank = Words { headline: " ", checked_claim: "\u{A0}", credit: "\t" }
  expect figure_of(Study { ..the_pair(), words: blank }, :grouping) == plain

  figure = figure_of(Study { ..the_pair(), words: Words { ..my_words, headline: "" } }, :grouping)
  expect label_with(figure, "Every group").size == label_with(plain, "Every group").size
}

// The marks of each kind of person, by the cells that they're in.
fn people_in(figure: Figure, layout: Layout) -> List<(Text, List<Spot?>)> {
  title = figure.picture.labels.first_where(label => label.text.starts_with("Everyone: "))
  (first, second) = layout.frames_at((title else panic("the first chart has no title")).y + 16.0)
  names =
    ["everyone".text(), "surveyed", "missed"].list() + Group.all.map(group => "group {group.name}")
  names.map(name => {
    frame = if name == "everyone" { first } else { second }
    (name, middles_of(outline_of(figure, name)).map(((x, y)) => frame.spot_at(x, y)))
  })
}

test "whatever I write, both layouts have the same people, lines and sentences" (
  people: List<Person>,
  words: Words,
  lens: Lens,
  layout: Layout,
) {
  plain = figure_of(uneven_step_study(people), lens)
  figure = figure_of(Study { ..uneven_step_study(people), words }, lens, layout: layout)
  expect people_in(figure, layout) == people_in(plain, :side_by_side)
  expect line_names(figure) == line_names(plain)

  mine = words.trimmed()
  claim_line = match mine.checked_claim.chars.list() {
    [] => ""
    letters if [letters[0], letters[letters.size - 1]].all(end => end is '"' | '“' | '”' | '„') =>
      "The claim: {mine.checked_claim}"
    else => "The claim: “{mine.checked_claim}”"
  }

  own = "{plain.story.headline} {plain.story.caption} {plain.story.explanation} {disclaimer}"
  expect without_spaces(words_in(figure))
    .ends_with(without_spaces("{mine.headline}{claim_line}{own}{mine.credit}"))
}

test "stacked, everyone's chart is above the other" {
  figure = figure_of(the_pair(), :grouping, layout: :stacked)
  (above, below) = (label_with(figure, "Everyone: "), label_with(figure, "The same people"))
  expect above.x == below.x and above.y < label_with(figure, "Study hours").y < below.y
}

fn key_names(figure: Figure) -> List<Text> { key_of(figure).map(entry => entry.0) }

test "the two groups' averages are marked, with an entry in the key, just when they're compared" {
  figure = figure_of(the_pair(), :grouping)

  // These are 2 hours and 9 grades, and 6 and 5.
  expect middles_of(outline_of(figure, "average"))
    == [(620.0 + 70.0, 552.0 - 315.0), (620.0 + 210.0, 552.0 - 175.0)]
  expect key_names(figure) == ["Art", "Biology", "Group average"]

  falling = [person(11, 0, group: :third), person(10, 1, group: :third)]
  unexplained = figure_of(uneven_step_study(two_rising_groups() + falling), :grouping)
  expect marks_in(unexplained, "average") == 0 and unexplained.story.explanation == ""
  expect key_names(unexplained) == ["Art", "Biology", "Civics"]
}

test "a tag doesn't cover a group's average, even at the edge of the grid" {
  at_edge = [person(10, 1, group: :second)] + List.filled(9, person(11, 2, group: :second))
  figure = figure_of(uneven_step_study([person(1, 8), person(2, 9)] + at_edge), :grouping)
  (_, y) = middles_of(outline_of(figure, "average"))[1]
  tag = figure.picture.labels.first_where(
    label => label.text == "Biology" and label.color == :paper
  )
  expect ((tag else panic("it has no tag")).y - 4.2 - y).abs() >= 9.5 + average_radius
}

fn outlined(people: [Person]) -> Text {
  outline_of(figure_of(uneven_step_study(people), :selection), "blamed")
}

test "the blamed cells are outlined, unless the reversal is by chance" {
  expect outlined(four_in_a_row(:nobody, :full))
    == right_chart.outline_of([Spot { column: 1, row: 0 }])
  expect outlined(missed_corners(25, 24, 25))
    == right_chart.outline_of([Spot { column: 3, row: 3 }])
  expect outlined(four_in_a_row(:half, :half)) == ""
}

test "every blamed cell is outlined and counted, though the page lists only five" {
  diagonal = [0, 1, 2, 3, 4, 5, 6, 7, 8, 9, 10, 11].map(at => person(at, at))
  people = diagonal + [person(3, 8, reach: :full), person(8, 3, reach: :full)].flat_map(
    each => List.filled(11, each)
  )
  spots = blame(uneven_step_study(people).grid, :selection).culprits.map(culprit => culprit.spot)
  expect spots.size > 5 and outlined(people) == right_chart.outline_of(spots)
  expect figure_of(uneven_step_study(people), :selection).story.explanation
    .contains("the {spots.size} pupils missed in the {spots.size} outlined cells")
}

test "everyone's line is tagged on both charts, and is the only faint one on the second" (
  lens: Lens,
) {
  figure = figure_of(the_pair(), lens)
  lines = figure.picture.shapes.filter(shape => shape.name.starts_with("trend"))
  expect lines[1].name == "trend Everyone" and lines.size > 2
  for i, line in lines { expect (line.opacity < 0.5) == (i == 1) }

  tags = figure.picture.labels.filter(label => label.text == "Everyone")
  expect tags.map(tag => right_chart.spot_at(tag.x, tag.y) is not none) == [false, true]
}

test "the second chart has everyone's line even if it has no other" {
  figure = figure_of(uneven_step_study(two_rising_groups()), :selection)
  expect line_names(figure) == ["Everyone", "Everyone"]
}

fn shades_in(study: Study) -> List<(Text, List<Text>)> { key_of(figure_of(study, :selection))[2..] }

test "the key has a shade for each share that's painted, apart from none" {
  expect shades_in(Example.grades.study())
    == [("All of them", ["reach full"]), ("Half", ["reach half"])]

  var study = uneven_step_study(two_rising_groups())
  expect shades_in(study) == [] and not words_in(figure_of(study, :selection)).contains("Where")
  study.grid.set_reach(Spot { column: 0, row: 0 }, :quarter)
  expect shades_in(study) == [("One in four", ["reach quarter"])]
}

test "my words get no direction marks, even if they have one that isn't closed" {
  study = Study { ..uneven_step_study([]), words: Words { credit: "\u{2067}" } }
  expect figure_of(study, :selection).picture.labels.last()?.text == "\u{2067}"
}
