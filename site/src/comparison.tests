import ./helpers { Person, grid_of, misleading_survey, person, two_rising_groups }

fn verdict_on(people: [Person], lens: Lens) -> Verdict { compare(grid_of(people), lens).verdict() }

expect verdict_on([], :grouping) == :nothing_to_compare
expect verdict_on(two_rising_groups(), :grouping) == :reversed
expect verdict_on(two_rising_groups(), :selection) == :nothing_to_compare
expect verdict_on(misleading_survey(), :selection) == :reversed
expect verdict_on(misleading_survey(), :grouping) == :not_reversed

test "a group that agrees with everyone, or has no trend, makes a reversal partial" {
  agreeing = [person(0, 11, group: :third), person(11, 0, group: :third)]
  found = compare(grid_of(two_rising_groups() + agreeing), :grouping)
  expect found.verdict() == :partly_reversed
  expect found.reversed_parts().map(part => part.who) == [:group(:first), :group(:second)]
  expect verdict_on(two_rising_groups() + agreeing[..1], :grouping) == :partly_reversed
}

test "a flat trend isn't a reversal, on either side" {
  flat_survey = [person(0, 0), person(5, 5, reach: :full), person(6, 5, reach: :full)]
  expect verdict_on(flat_survey, :selection) == :not_reversed
  flat_overall = [person(0, 0, reach: :full), person(1, 7, reach: :full), person(2, 0)]
  expect verdict_on(flat_overall, :selection) == :not_reversed
}

test "groups that each stand in one column have nothing to compare" {
  columns = [person(1, 1), person(1, 5), person(7, 8, group: :second), person(7, 9, group: :second)]
  expect verdict_on(columns, :grouping) == :nothing_to_compare
}

test "a survey of no cell or of all cells misleads nobody" (people: List<Person>) {
  census = people.map(each => Person { ..each, reach: :full })
  expect not verdict_on(census, :selection).is_reversal
  silence = people.map(each => Person { ..each, reach: :nobody })
  expect verdict_on(silence, :selection) == :nothing_to_compare
}
