import ./examples { Example }
import ./grid { Group, Reach, Spot, all_spots }
import ./helpers {
  Person, four_in_a_row, misleading_survey, person, two_rising_groups, uneven_step_study,
}

fn told(people: [Person], lens: Lens) -> (Text, Text) {
  study = uneven_step_study(people)
  diagnosis = diagnose(study.grid, lens)
  (headline(diagnosis), caption(diagnosis, study.labels))
}

test "a reversal by grouping" {
  expect told(two_rising_groups(), :grouping)
    == (
      "Every group runs against the overall trend",
      "Among all 4 pupils, those with higher study hours tend to have lower grades (−2.2 points per hour). "
        + "Yet the trend rises within “Art” (+2.5) and “Biology” (+2.5). "
        + "Both are true. The overall trend comes from the differences between the groups.",
    )
}

test "a reversal by selection" {
  expect told(misleading_survey(), :selection)
    == (
      "The survey gets the trend backwards",
      "Among all 4 pupils, those with higher study hours tend to have higher grades (+2.5 points per hour). "
        + "The survey reached 2 of them and missed 2. "
        + "Yet among the surveyed, those with higher study hours tend to have lower grades (−2.5 points per hour). "
        + "Both are true. The difference is who got counted.",
    )
}

test "a partial reversal accounts for every group" {
  others = [
    person(0, 11, group: :third),
    person(11, 0, group: :third),
    person(3, 3, group: :fourth),
  ]
  (title, text) = told(two_rising_groups() + others, :grouping)
  expect title == "2 of the 4 groups run against the overall trend"
  expect text.ends_with(
    "Yet the trend rises within “Art” (+2.5) and “Biology” (+2.5). The trend falls within “Civics” (−2.5). "
      + "There is too little variation within “Drama” to fit a trend."
  )
}

test "a missing trend is explained" {
  expect told([], :selection)
    == ("There are no trends to compare", "There is nobody on the grid yet.")
  expect told([person(1, 1)], :grouping).1 == "One person is too few to fit a trend."
  expect told([person(1, 1), person(1, 9)], :grouping).1
    == "The 2 pupils differ too little in study hours to fit a trend."
  expect told(two_rising_groups(), :selection).1.ends_with("The survey reached none of them.")
  expect told(two_rising_groups() + [person(0, 0, reach: :full)], :selection).1.ends_with(
    "The survey reached 1 of them and missed 4. There is too little variation among the surveyed to fit a trend."
  )
}

test "a flat or faint trend is called that" {
  expect told([person(0, 4, reach: :full), person(9, 4, reach: :full)], :selection).1
    == "Among all 2 pupils, the trend between study hours and grades is flat. "
      + "The survey reached all of them, so it shows the same."
  corners = [person(0, 0), person(0, 11), person(11, 1), person(11, 11)]
  expect told(corners, :grouping).1.contains("very slightly higher grades (+0.11 points per hour)")
  expect told(corners, :grouping).1
    .ends_with("The trend rises within “Art” (very slightly, +0.11).")
}

// This works out each slope again from the people themselves, and shares no code with the page.
fn plain_sign(people: [Person]) -> Int {
  people.sum(a => people.sum(b => (Int(a.column) - b.column) * (Int(a.row) - b.row))).sign()
}

test "the words announce a reversal just when the signs are opposite" (crowd: List<Person>) {
  // With few people, and cells that are surveyed wholly or not at all, nobody is capped or rounded.
  people = crowd[..min(crowd.size, 25)].map(each => Person {
    ..each,
    reach: if (each.column + each.row) % 2 == 0 { :full } else { :nobody },
  })

  overall = plain_sign(people)

  is_survey_reversed = overall * plain_sign(people.filter(each => each.reach == :full)) < 0
  (survey_title, survey_text) = told(people, :selection)
  expect survey_title.contains("backwards") == is_survey_reversed
  expect survey_text.contains("Yet") == is_survey_reversed

  is_a_group_reversed =
    people.any(one => overall * plain_sign(people.filter(each => each.group == one.group)) < 0)
  (group_title, group_text) = told(people, :grouping)
  expect group_title.contains("against") == is_a_group_reversed
  expect group_text.contains("Yet") == is_a_group_reversed
}

test "each group is named once, in the sentence that says which way it goes" (crowd: List<Person>) {
  people = crowd[..min(crowd.size, 25)]
  if Set.of(people.map(each => each.column)).size < 2 { return }
  study = uneven_step_study(people)
  sentences = sentences_of(diagnose(study.grid, :grouping), study.labels)
  for group in Group.all {
    members = people.filter(each => each.group == group)
    sign = plain_sign(members)
    opening = if sign * plain_sign(people) < 0 { "Yet the" } else { "The" }
    expected = match Set.of(members.map(each => each.column)).size {
      0 => ""
      1 => "There is too little variation"
      else => "{opening} trend {["falls", "is flat", "rises"][sign + 1]}"
    }

    naming = sentences.filter(sentence => sentence.contains("“{study.labels.group(group)}”"))
    expect naming.map(sentence => sentence.cut_text(" within ").0.text()).join(" | ") == expected
  }
}

test "one reversed group of two is spoken of in the singular" {
  art = [person(0, 4), person(1, 5)]
  biology = [person(5, 3, group: :second), person(9, 0, group: :second)]
  expect told(art[..] + biology, :grouping).0 == "1 of the 2 groups runs against the overall trend"
}

test "a survey that agrees with everyone is reported without a “yet”" {
  people = [person(0, 0, reach: :full), person(2, 1, reach: :full), person(4, 8)]
  expect told(people, :selection)
    == (
      "The survey doesn’t reverse the trend",
      "Among all 3 pupils, those with higher study hours tend to have higher grades (+5.0 points per hour). "
        + "The survey reached 2 of them and missed 1. "
        + "Among the surveyed, those with higher study hours tend to have higher grades (+1.3 points per hour).",
    )
}

test "a reversal that only the rounding makes is put down to chance" {
  facts = "Among all 4 pupils, those with higher study hours tend to have higher grades (+2.5 points per hour). "
    + "The survey reached 2 of them and missed 2. "
    + "Yet among the surveyed, those with higher study hours tend to have lower grades (−5.0 points per hour). "
  for left in [Reach.half, :quarter] {
    expect told(four_in_a_row(left, :half), :selection)
      == (
        "By chance, the survey gets the trend backwards",
        facts + "Both are true, but the difference is down to chance.",
      )
  }

  expect told(four_in_a_row(:nobody, :full), :selection)
    == (
      "The survey gets the trend backwards",
      facts + "Both are true. The difference is who got counted.",
    )
}

// Each person once for every quarter of their cell's share.
fn weighted(people: [Person], grid: Grid) -> List<Person> {
  people.flat_map(
    each => List.filled(grid.at(Spot { column: each.column, row: each.row }).reach.quarters, each)
  )
}

// The slope as a fraction, from the people themselves.
fn plain_slope(people: [Person]) -> (Int, Int) {
  (
    people.sum(a => people.sum(b => (Int(a.column) - b.column) * (Int(a.row) - b.row))),
    people.sum(a => people.sum(b => (Int(a.column) - b.column).pow(2))),
  )
}

fn is_plainly_chance(people: [Person], grid: Grid) -> Bool {
  reached = all_spots.flat_map(
    spot => List.filled(grid.count(spot, :surveyed), person(spot.column, spot.row))
  )
  slopes = [plain_slope(people), plain_slope(weighted(people, grid)), plain_slope(reached)]
  common = i128(slopes[0].1) * slopes[1].1 * slopes[2].1
  [whole, exact, survey] =
    slopes.map(((top, bottom)) => common / bottom * top) else panic("not three")
  whole.sign() * exact.sign() >= 0 and (exact - whole).abs() <= (exact - survey).abs()
}

fn expect_the_right_cause(people: [Person]) {
  grid = uneven_step_study(people).grid
  is_backwards = compare(grid, :selection).verdict() == :reversed
  is_chance = is_backwards and is_plainly_chance(people, grid)
  (title, text) = told(people, :selection)
  expect title.starts_with("By chance") == is_chance
  expect text.ends_with("down to chance.") == is_chance
  expect text.ends_with("who got counted.") == (is_backwards and not is_chance)
}

test "a survey's reversal is put down to chance just when a plain model says so" (
  crowd: List<Person>,
) {
  expect_the_right_cause(crowd[..min(crowd.size, 25)])
}

// Few crowds are reversed as they come, so this tries every way to paint one that can be.
test "however three people's cells are painted, the cause is the model's" {
  (left, middle, right) = (each(Reach.all), each(Reach.all), each(Reach.all))
  expect_the_right_cause([
    person(0, 0, reach: left),
    person(1, 5, reach: middle),
    person(2, 4, reach: right),
  ])
}

test "it can be chance when the exact shares give a flat trend" {
  // The first person isn't reached, which leaves two who fall. With a quarter of them, it's level.
  people = [
    person(0, 0, reach: :quarter),
    person(1, 4, reach: :full),
    person(2, 2, reach: :full),
    person(11, 11),
  ]
  expect plain_sign(weighted(people, uneven_step_study(people).grid)) == 0
  expect told(people, :selection).0 == "By chance, the survey gets the trend backwards"
}

test "no example is put down to chance" {
  (study, lens) = (each(Example.all).study(), each(Lens.all))
  diagnosis = diagnose(study.grid, lens)
  expect not (headline(diagnosis) + caption(diagnosis, study.labels)).contains("chance")
}

// One person is in each cell, which is counted from 1 as on the page.
fn lone_people(cells: [(Int, Int, Reach)]) -> List<Person> {
  cells.map(((column, row, reach)) => person(column - 1, row - 1, reach: reach))
}

test "it's chance only if the exact shares' slope is as close to everyone's as to the survey's" {
  // Beside each are the slopes of everyone, of the exact shares and of the survey.
  surveys = [
    lone_people([(2, 1, :half), (2, 4, :half), (3, 3, :full), (3, 6, :nobody)]),  // 2, 1/2, -1
    lone_people([(2, 1, :quarter), (2, 6, :full), (3, 5, :full)]),                // 3/2, 0, -1
    lone_people([(2, 4, :full), (3, 2, :full), (4, 6, :quarter)]),                // 1, 0, -2
    lone_people([(1, 1, :quarter), (2, 6, :full), (3, 3, :full)]),                // 1, -1/3, -3
  ]
  expect surveys.all(
    people => compare(uneven_step_study(people).grid, :selection).verdict() == :reversed
  )
  (chance, bias) =
    ("By chance, the survey gets the trend backwards", "The survey gets the trend backwards")
  expect surveys.map(people => told(people, :selection).0) == [chance, bias, chance, bias]
}
