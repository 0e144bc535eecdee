import ./figure { Figure }
import ./grid { Grid, Group, Index, Reach, Spot }
import ./study { Labels, Measure, Study }
import ./words { Words }

// One person from a group, and how much of their cell the survey reaches.
pub data Person { column: Index, row: Index, group: Group = :first, reach: Reach = :nobody }

pub fn person(column: Index, row: Index, group: Group = :first, reach: Reach = :nobody) -> Person {
  Person { column, row, group, reach }
}

pub fn grid_of(people: [Person]) -> Grid {
  var grid = Grid.empty()
  for each in people {
    spot = Spot { column: each.column, row: each.row }
    grid.add_person(spot, each.group)
    grid.set_reach(spot, each.reach)
  }

  grid
}

// Each group climbs a row per column, but everyone together falls by 15 rows in 17 columns.
pub fn two_rising_groups() -> List<Person> {
  [person(1, 8), person(2, 9), person(5, 4, group: :second), person(6, 5, group: :second)]
}

// Everyone climbs 60 rows in 61 columns, but the two who are surveyed fall by a row per column.
pub fn misleading_survey() -> List<Person> {
  [person(0, 0), person(5, 6, reach: :full), person(6, 5, reach: :full), person(11, 11)]
}

// Everyone rises, and the two on the right, who are the ones surveyed, fall.
pub fn four_in_a_row(left: Reach, right: Reach) -> List<Person> {
  [
    person(0, 0, reach: left),
    person(1, 0, reach: left),
    person(2, 4, reach: right),
    person(3, 2, reach: right),
  ]
}

// A step is 2 hours across and 5 points up, so a slope that ignored the scales would be wrong. A
// row per column is 2.5 points per hour.
pub fn uneven_step_study(people: [Person]) -> Study {
  labels = Labels {
    people: "pupils",
    across: Measure { name: "study hours", start: 0, step: 2 },
    up: Measure { name: "grades", start: 40, step: 5 },
    slope_unit: "points per hour",
    groups: ["Art", "Biology", "Civics", "Drama"],
  }

  Study { labels, grid: grid_of(people) }
}

// Both measures go from 0 in steps of 1, so a row per column is 1 point per hour.
pub fn unit_step_study(people: [Person]) -> Study {
  var study = uneven_step_study(people)
  study.labels.across.step = 1
  (study.labels.up.start, study.labels.up.step) = (0, 1)
  study
}

// Studies that a list can tell apart by their counts.
pub fn in_one_cell(people: Int) -> Study {
  uneven_step_study(List.filled(people, person(3, 3, reach: :half)))
}

// Two rising groups of 18 pupils, half of whom are surveyed.
pub fn the_pair() -> Study {
  unit_step_study(nine_of_each(two_rising_groups().map(each => Person { ..each, reach: :half })))
}

// The pair, as the page wrote it before studies had words.
pub fn old_text() -> Text {
  var cells = List.filled(144, `{"people":[0,0,0,0],"reach":"nobody"}`.text())
  for at in [97, 110] { cells[at] = `{"people":[9,0,0,0],"reach":"half"}` }

  for at in [53, 66] { cells[at] = `{"people":[0,9,0,0],"reach":"half"}` }

  `{"labels":{"people":"pupils","across":{"name":"study hours","start":0.00,"step":1.00},`
    + `"up":{"name":"grades","start":0.00,"step":1.00},"slope_unit":"points per hour",`
    + `"groups":["Art","Biology","Civics","Drama"]},"grid":{"cells":[`
    + cells.join(",")
    + "]}}"
}

// The pair, with long one-word measures that run into the millions.
pub fn wealthy_pair() -> Study {
  var study = the_pair()
  study.labels.across = Measure { name: "Haushaltsnettoeinkommensklasse", start: 0, step: 250_000 }
  study.labels.up = Measure {
    name: "Eigentumswohnungskaufpreis",
    start: 1_000_000,
    step: 1_000_000,
  }

  study
}

// This has unit steps too. The people are "people", in groups A to D, with "hours" and "grades".
pub fn short_name_study(people: [Person]) -> Study {
  var study = unit_step_study(people)
  (study.labels.people, study.labels.across.name) = ("people", "hours")
  study.labels.groups = ["A", "B", "C", "D"]
  study
}

pub fn nine_of_each(people: [Person]) -> List<Person> {
  people.flat_map(each => List.filled(9, each))
}

// The survey falls in the middle, and misses the people at both ends of a rising diagonal.
pub fn missed_corners(middle: Int, low: Int, high: Int) -> List<Person> {
  List.filled(middle, person(1, 2, reach: :full))
    + List.filled(middle, person(2, 1, reach: :full))
    + List.filled(low, person(0, 0))
    + List.filled(high, person(3, 3))
}

pub const my_words = Words {
  headline: "Does studying hurt?",
  checked_claim: "More hours, worse grades",
  credit: "R&D <desk>",
}

pub const longest_words = Words {
  headline: "W".repeat(90),
  checked_claim: "W".repeat(200),
  credit: "W".repeat(80),
}

pub fn without_spaces(text: Str) -> Text { text.words().list().join("") }

// The outline of each shape that has this name. Everyone's trend has one on each chart.
pub fn outlines_of(figure: Figure, name: Str) -> List<Text> {
  figure.picture.shapes.filter(shape => shape.name == name).map(shape => shape.outline)
}

pub fn outline_of(figure: Figure, name: Str) -> Text { outlines_of(figure, name).join("") }

// Where each mark of an outline is. A mark is written as "M12.5 30.0m…".
pub fn middles_of(outline: Str) -> List<(F64, F64)> {
  outline.split('M').list()[1..].map(mark => {
    numbers = mark.cut('m').0.words().list().filter_map(word => word.to_float())
    (numbers[0], numbers[1])
  })
}

// Where a line begins and ends. It's written as "M11.0 139.0L29.0 121.0".
pub fn ends_of(outline: Str) -> List<(F64, F64)> { middles_of(outline.replace("L", "M")) }
