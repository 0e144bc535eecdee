import ./grid { Spot }
import ./helpers { Person, middles_of, misleading_survey, person, study_of, two_rising_groups }

fn outline_of(figure: Figure, name: Str) -> Text {
  figure.picture.shapes.filter(shape => shape.name == name).map(shape => shape.outline).join("")
}

fn marks_in(figure: Figure, name: Str) -> Int {
  outline_of(figure, name).bytes.count(letter => letter == 'M')
}

fn line_names(figure: Figure) -> List<Text> {
  figure.picture.shapes.filter_map(shape => shape.name.strip_prefix("trend ")?.text())
}

fn words_in(figure: Figure) -> Text { figure.picture.labels.map(label => label.text).join(" ") }

test "the grouping figure has everyone on the left, and each group on the right" {
  figure = figure_of(study_of(two_rising_groups()), :grouping)
  expect ["everyone", "group first", "group second"].map(name => marks_in(figure, name))
    == [4, 2, 2]
  expect line_names(figure) == ["Everyone", "Art", "Biology"]
  expect outline_of(figure, "trend Everyone") == "M136.5 217.4L339.5 396.6"
  expect outline_of(figure, "trend Biology") == "M798.5 408.5L861.5 345.5"
  expect words_in(figure).contains("Everyone: 4 pupils") and not words_in(figure).contains("Civics")
}

test "the selection figure has everyone on the left, and the survey on the right" {
  figure = figure_of(study_of(misleading_survey() + [person(1, 1)]), :selection)
  expect ["everyone", "surveyed", "missed", "reach full"].map(name => marks_in(figure, name))
    == [5, 2, 3, 2]
  expect line_names(figure) == ["Everyone", "Surveyed"]
  expect outline_of(figure, "trend Surveyed") == "M798.5 310.5L861.5 373.5"
  expect words_in(figure).contains("Only those surveyed: 2 pupils")
}

test "people in one column get no line" (lens: Lens) {
  figure = figure_of(study_of([person(3, 1, reach: :full), person(3, 9, reach: :full)]), lens)
  expect line_names(figure) == []
}

test "every figure has its whole caption and says that it's made up" (
  people: List<Person>,
  lens: Lens,
) {
  figure = figure_of(study_of(people), lens)
  expect words_in(figure).ends_with("{figure.headline} {figure.caption} {disclaimer}")
  expect figure.picture.labels.all(label => 0.0 < label.y < figure.height)
}

test "a person is in the same cell of both charts" {
  study = study_of([person(2, 9, reach: :full)])
  for (lens, name) in [(Lens.grouping, "group first"), (:selection, "surveyed")] {
    figure = figure_of(study, lens)
    for (frame, shape) in [(left_chart, "everyone"), (right_chart, name)] {
      spots = middles_of(outline_of(figure, shape)).filter_map(((x, y)) => frame.spot_at(x, y))
      expect spots == [Spot { column: 2, row: 9 }]
    }
  }
}
