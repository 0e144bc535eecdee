import ./comparison { summarize }
import ./grid { Group }
import ./helpers { Person, grid_of, person, study_of, two_rising_groups }

// A cell's middle is at x = 10 * column + 5 and y = 215 - 10 * row.
const small = Frame { left: 0.0, top: 100.0, cell: 10.0 }

fn lines_for(people: [Person], who: Who) -> List<Text> {
  picture = trend_lines(study_of(people), [summarize(grid_of(people), who)], small)
  picture.shapes.filter(shape => shape.name.starts_with("trend")).map(shape => shape.outline)
}

expect lines_for(two_rising_groups(), :group(:first)) == ["M11.0 139.0L29.0 121.0"]
expect lines_for(two_rising_groups(), :everyone) == ["M11.0 124.4L69.0 175.6"]
expect lines_for([person(0, 3), person(11, 3)], :everyone) == ["M1.0 185.0L119.0 185.0"]

// A steep line stops at the grid's edges.
expect lines_for([person(4, 0), person(5, 11)], :everyone) == ["M44.5 220.0L55.5 100.0"]

test "a line is drawn just when the people are in more than one column" (people: List<Person>) {
  columns = Set.of(people.map(each => each.column))
  picture = trend_lines(study_of(people), [summarize(grid_of(people), :everyone)], small)
  expect (picture == Picture {}) == (columns.size < 2)
}

test "the tags of lines that end together don't cover each other" {
  people = Group.all.flat_map(group => [
    person(0, 0, group: group, reach: :full),
    person(11, 11, group: group, reach: :full),
  ])
  everybody = [Who.everyone, :surveyed] + Group.all.map(group => Who.group(group))
  summaries = everybody.map(who => summarize(grid_of(people), who))
  picture = trend_lines(study_of(people), summaries, Frame { ..small, cell: 40.0 })
  heights = picture.labels.map(label => label.y).sorted()
  expect heights.size == 6
  for i in 1..6 { expect heights[i] - heights[i - 1] >= tag_height }
}
