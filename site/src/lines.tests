import ./comparison { summarize }
import ./grid { Group, Index, Spot }
import ./helpers { Person, ends_of, grid_of, person, two_rising_groups, uneven_step_study }
import ./names { longest_name }

// A cell's middle is at x = 10 * column + 5 and y = 215 - 10 * row.
const small = Frame { left: 0.0, top: 100.0, cell: 10.0 }

fn lines_for(people: [Person], who: Who) -> List<Text> {
  picture = trend_lines(uneven_step_study(people), [summarize(grid_of(people), who)], small)
  picture.shapes.filter(shape => shape.name.starts_with("trend")).map(shape => shape.outline)
}

expect lines_for(two_rising_groups(), :group(:first)) == ["M11.0 139.0L29.0 121.0"]
expect lines_for(two_rising_groups(), :everyone) == ["M11.0 124.4L69.0 175.6"]
expect lines_for([person(0, 3), person(11, 3)], :everyone) == ["M1.0 185.0L119.0 185.0"]

// A steep line stops at the grid's edges.
expect lines_for([person(4, 0), person(5, 11)], :everyone) == ["M44.5 220.0L55.5 100.0"]

test "a line is drawn just when the people are in more than one column" (people: List<Person>) {
  columns = Set.of(people.map(each => each.column))
  picture = trend_lines(uneven_step_study(people), [summarize(grid_of(people), :everyone)], small)
  expect (picture == Picture {}) == (columns.size < 2)
}

// This fits the line again in the plain way, from the people themselves.
test "a line lies on its people's least-squares trend, and inside the grid" (crowd: List<Person>) {
  people = crowd[..min(crowd.size, 25)]
  [outline] = lines_for(people, :everyone) else return
  size = F64(people.size)
  mean_x = F64(people.sum(each => 10 * each.column + 5)) / size
  mean_y = F64(people.sum(each => 215 - 10 * each.row)) / size
  var along = 0.0, across = 0.0
  for each in people {
    (x, y) = (F64(10 * each.column + 5) - mean_x, F64(215 - 10 * each.row) - mean_y)
    along += x * y
    across += x * x
  }

  slope = along / across
  [from, to] = ends_of(outline) else panic("a line has two ends")
  expect from.0 < mean_x < to.0
  for (x, y) in [from, to] {
    expect 0.0 <= x <= 120.0 and 100.0 <= y <= 220.0

    // Both numbers are written to the nearest tenth.
    expect (y - mean_y - slope * (x - mean_x)).abs() <= 0.0501 * (1.0 + slope.abs())
  }
}

test "a line and its tag have their people's name and color, and only the survey's is dashed" {
  study = uneven_step_study(two_rising_groups().map(each => Person { ..each, reach: :full }))
  everybody = [Who.everyone, :group(:first), :group(:second), :group(:third), :surveyed]
  picture = trend_lines(study, everybody.map(who => summarize(study.grid, who)), small)
  lines = picture.shapes.filter(shape => shape.name.starts_with("trend"))
  colors: List<Color> = [:ink, :blue, :orange, :bronze]
  expect lines.filter_map(line => line.stroke) == colors
  expect lines.map(line => line.is_dashed) == [false, false, false, true]
  expect picture.shapes.filter_map(shape => shape.fill) == colors
  expect picture.labels.map(label => label.text) == ["Everyone", "Art", "Biology", "Surveyed"]
}

test "a tag is at the right end of its line" {
  study = uneven_step_study([person(1, 8), person(2, 9)])
  picture = trend_lines(study, [summarize(study.grid, :group(:first))], small)
  expect picture.shapes.map(shape => shape.outline)[1] == "M11.0 139.0L29.0 121.0"
  expect 29.0 < picture.labels[0].x < 49.0 and 121.0 < picture.labels[0].y < 127.0
}

test "the tags of lines that end together don't cover each other" {
  people = Group.all.flat_map(group => [
    person(0, 0, group: group, reach: :full),
    person(11, 11, group: group, reach: :full),
  ])
  everybody = [Who.everyone, :surveyed] + Group.all.map(group => Who.group(group))
  summaries = everybody.map(who => summarize(grid_of(people), who))
  picture = trend_lines(uneven_step_study(people), summaries, Frame { ..small, cell: 40.0 })
  heights = picture.labels.map(label => label.y).sorted()
  expect heights.size == 6
  for i in 1..6 { expect heights[i] - heights[i - 1] >= tag_height }
}

// Whether a tag is over this point. Its outline is written as "M12.5 30.0h40a…", from where its
// rounded end meets its top.
fn is_under(tag: Shape, x: F64, y: F64) -> Bool {
  numbers =
    tag.outline[1..].cut('a').0.replace("h", " ").words().list().filter_map(word => word.to_float())
  [left, top, straight] = numbers else panic("that isn't a tag")
  left - tag_height / 2.0 <= x <= left + straight + tag_height / 2.0
    and top <= y <= top + tag_height
}

fn expect_lines_to_show(study: Study) {
  // These are the cells of a phone's board, the figure and a wide board.
  frame = Frame { ..small, cell: each(30.0, 35.0, 46.0) }
  everybody = [Who.everyone] + Group.all.map(group => Who.group(group))
  summaries = everybody.map(who => summarize(study.grid, who))

  // A figure may have the tags keep clear of two groups' averages.
  keep_clear = summaries[1..each(1, 3)].filter_map(summary => {
    line = line_of(try summary.trend, study.grid, summary.who, frame)
    (x, y) = ((line.left + line.right) / 2.0, (line.left_y + line.right_y) / 2.0)
    Area { x: x - 8.0, y: y - 8.0, width: 16.0, height: 16.0 }
  })

  shapes = trend_lines(study, summaries, frame, keep_clear: keep_clear).shapes
  tags = shapes.filter(shape => shape.name == "tag")
  for line in shapes.filter(shape => shape.name.starts_with("trend")) {
    [from, to] = ends_of(line.outline) else panic("a line has two ends")
    percent_hidden = List.filled_by(100, i => F64(i) / 99.0).count(along => {
      (x, y) = (from.0 + along * (to.0 - from.0), from.1 + along * (to.1 - from.1))
      tags.any(tag => is_under(tag, x, y))
    })

    expect percent_hidden < 50
  }
}

test "a short, flat line at the right edge isn't hidden by its own tag" {
  people = [person(10, 3, group: :second), person(11, 3, group: :second), person(1, 9)]
  expect_lines_to_show(uneven_step_study(people))
}

type NameLength = Int where 1 <= it <= longest_name

// A group that has the shortest of lines, from one column to the one before it.
data SmallGroup { column: Index, row: Index, other_row: Index, name_length: NameLength = 1 }

fn small_groups_study(groups: [SmallGroup]) -> Study {
  var study = uneven_step_study([])
  for i, small_group in groups {
    SmallGroup { column, row, other_row, name_length } = small_group
    study.grid.add_person(Spot { column, row }, Group.all[i])
    study.grid.add_person(Spot { column: max(column - 1, 0), row: other_row }, Group.all[i])
    study.labels.groups[i] = Name("n".repeat(name_length))
  }

  study
}

test "nor is a line hidden by the very edge of another's tag" {
  expect_lines_to_show(small_groups_study([
    SmallGroup { column: 11, row: 2, other_row: 2 },
    SmallGroup { column: 2, row: 1, other_row: 1 },
    SmallGroup { column: 2, row: 1, other_row: 1 },
    SmallGroup { column: 1, row: 10, other_row: 2 },
  ]))
}

test "most of every line shows, wherever the groups are and however long their names" (
  groups: [SmallGroup; 4],
) {
  expect_lines_to_show(small_groups_study(groups))
}
