import ./comparison { Lens, compare }
import ./examples { Example }
import ./helpers {
  Person, four_in_a_row, missed_corners, nine_of_each, person, short_name_study, two_rising_groups,
}
import ./reasons { reason_for }

fn said_of(study: Study, lens: Lens) -> Text? {
  explanation(study, try reason_for(study.grid, lens))
}

const pair = nine_of_each(two_rising_groups())
const of_the_pair = "Compared with “A”, “B” averages higher hours (6.0 against 2.0) and lower grades (5.0 against 9.0)."

test "two groups are compared in the measures' own units" {
  var study = short_name_study(pair)
  expect said_of(study, :grouping) == of_the_pair
  (study.labels.across.start, study.labels.up.start, study.labels.up.step) = (-8.25, 1_000, 0.5)
  expect said_of(study, :grouping)
    == "Compared with “A”, “B” averages higher hours (−2.3 against −6.3) and lower grades (1,002.50 against 1,004.50)."
}

test "the group that's lower across is named first" {
  swapped =
    pair.map(each => Person { ..each, group: if each.group == :first { :fourth } else { :second } })
  expect said_of(short_name_study(swapped), :grouping) == of_the_pair.replace("“A”", "“D”")
}

test "a small group far away doesn't pull hardest, and one that goes everyone's way ends it" {
  with_one = short_name_study(pair + [person(11, 0, group: :third)])
  expect compare(with_one.grid, :grouping).verdict() == :partly_reversed
  expect said_of(with_one, :grouping) == of_the_pair

  with_two = short_name_study(pair + [person(11, 0, group: :third), person(10, 1, group: :third)])
  expect said_of(with_two, :grouping) is none
}

test "a tie goes to the earlier groups" {
  twins = nine_of_each([person(5, 4, group: :third), person(6, 5, group: :third)])
  expect said_of(short_name_study(pair + twins), :grouping) == of_the_pair
}

test "those missed are compared with those surveyed, unless the reversal is by chance" {
  expect said_of(short_name_study(four_in_a_row(:nobody, :full)), :selection)
    == "Compared with those surveyed, those missed average lower hours (1.0 against 3.0) and lower grades (0.5 against 3.5). Reaching the 1 person missed in the outlined cell would make the survey’s slope +1.0."
  expect said_of(short_name_study(four_in_a_row(:half, :half)), :selection) is none
}

test "people in one column get no explanation" (lens: Lens) {
  people = four_in_a_row(:nobody, :full).map(each => Person { ..each, column: 0 })
  expect said_of(short_name_study(people), lens) is none
}

test "those missed may average the same as those surveyed, or very nearly" {
  expect said_of(short_name_study(missed_corners(12, 2, 2)), :selection)
    == "Compared with those surveyed, those missed average the same hours (2.0) and the same grades (2.0). Reaching the 4 people missed in the 2 outlined cells would make the survey’s slope +0.20."
  expect said_of(short_name_study(missed_corners(25, 24, 25)), :selection)
    == "Compared with those surveyed, those missed average higher hours (2.03 against 2.00) and higher grades (2.03 against 2.00). Reaching the 25 people missed in the outlined cell would make the survey’s slope +0.50."
}

test "the examples are explained" {
  expect said_of(Example.grades.study(), :grouping)
    == "Compared with “Easy course”, “Hard course” averages higher study hours (9.1 against 2.6) and lower grades (56.6 against 84.5)."
  expect said_of(Example.grades.study(), :selection) is none
  expect said_of(Example.hiring.study(), :selection)
    == "Compared with those surveyed, those missed average lower coding scores (66.1 against 82.1) and lower interview scores (65.8 against 82.2). Reaching the 16 applicants missed in the outlined cell would make the survey’s slope +0.28."
}

test "reaching the blamed cells gives the survey the people and the slope that were promised" (
  others: List<Person>,
) {
  study = short_name_study(missed_corners(12, 9, 9) + others[..min(others.size, 6)])
  some(:missed(blame)) = reason_for(study.grid, :selection) else return
  var grid = copy study.grid
  for culprit in blame.culprits { grid.set_reach(culprit.spot, :full) }

  gained = people_text(grid.total(:surveyed) - study.grid.total(:surveyed), study.labels)
  trend = compare(grid, :selection).parts[0].trend else panic("the survey has no trend")
  text = explanation(study, :missed(blame))
  expect text.contains(" Reaching the {gained} missed in the ")
  expect text.ends_with(" would make the survey’s slope {slope_text(trend, study.labels)}.")
}

test "a survey that would come out flat is said to" {
  corners = [person(0, 10, reach: :full), person(10, 0, reach: :full), person(0, 0), person(10, 10)]
  people = corners[..] + [person(6, 6)]
  expect said_of(short_name_study(people), :selection)
      ?.ends_with(" 2 outlined cells would make the survey’s slope 0.")
    == true
}
