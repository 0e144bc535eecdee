import ./grid { Cell, all_spots }
import ./helpers { Person, grid_of, nine_of_each, person, two_rising_groups }

// A group of a few people, in one cell or two that are side by side.
type Place = Int where 1 <= it <= 10
type Climb = Int where -1 <= it <= 1
type Few = Int where 0 <= it <= 3
data Huddle { column: Place, row: Place, climb: Climb, here: Few, beside: Few }

fn people_of(huddles: [Huddle]) -> List<Person> {
  Group.all.flat_map(group => {
    Huddle { column, row, climb, here, beside } = huddles[Int(group)]
    List.filled(here, person(column, row, group: group))
      + List.filled(beside, person(column + 1, row + climb, group: group))
  })
}

// The model goes through the people two at a time. Between two groups, the total of the gaps across
// times the total of the gaps up is the pull times both sizes.
fn gaps(from: [Person], to: [Person]) -> List<(Int, Int)> {
  from.flat_map(a => to.map(b => (b.column - a.column, b.row - a.row)))
}

fn way_of(people: [Person]) -> Int { gaps(people, people).sum(gap => gap.0 * gap.1).sign() }

fn model(people: [Person]) -> Reason? {
  way = way_of(people)
  groups = Group.all.map(group => people.filter(each => each.group == group))
  if way == 0 or not groups.any(group => way_of(group) == -way) { return none }
  if groups.any(group => way_of(group) == way) { return none }

  var ranked = List<(Int, Int, Int, Bool)>()
  for i in 0..4 {
    for j in i + 1..4 {
      between = gaps(groups[i], groups[j])
      if between.is_empty() { continue }
      (across, up) = (between.sum(gap => gap.0), between.sum(gap => gap.1))

      // Any two sizes, which are 6 at most, divide 3,600 together.
      ranked.push((-way * across * up * 3_600 / between.size, i, j, across > 0))
    }
  }

  (pull, i, j, is_in_order) = ranked.min() else panic("there's only one group")
  expect pull < 0
  (one, other) = (Group.all[i], Group.all[j])
  if is_in_order { :groups(left: one, right: other) } else { :groups(left: other, right: one) }
}

test "the groups that are named match a model that goes through every two people" (
  huddles: [Huddle; 4],
) {
  // Few huddles have an explanation as they come, so they're also made to climb the same way.
  for climb in [none, some(1), some(-1)] {
    people = people_of(huddles.map(huddle => Huddle { ..huddle, climb: climb else huddle.climb }))
    expect reason_for(grid_of(people), :grouping) == model(people)
  }
}

test "a pull is both sizes, times the gap across, times the gap up" {
  grid = grid_of(nine_of_each(two_rising_groups()) + [person(11, 0, group: :third)])
  weighed = [pairs[0], pairs[1], pairs[3]].map(((one, other)) => {
    pull = pull_of(sums_of(grid, :group(one)), sums_of(grid, :group(other)), 1)
    F64(pull.top) / F64(pull.bottom)
  })

  expect weighed == [-5_184.0, -1_453.5, -445.5]
}

test "a tie between the outer groups and the inner ones goes to the first group's pair" {
  corners = [(2, 8), (4, 10), (10, 4), (8, 2)]
  people = Group.all.flat_map(group => {
    (column, row) = corners[Int(group)]
    [person(column, row, group: group), person(column + 1, row + 1, group: group)]
  })

  expect reason_for(grid_of(people), :grouping) == :groups(left: :first, right: :fourth)
}

test "the largest groups can be weighed against each other" {
  var grid = Grid.empty()
  for spot in all_spots {
    is_left = spot.column < 6
    height = spot.row - spot.column / 5 - if is_left { 5 } else { -1 }
    if 0 <= height <= 5 {
      grid.put(spot, Cell { people: if is_left { [25, 24, 0, 0] } else { [0, 0, 24, 25] } })
    }
  }

  expect reason_for(grid, :grouping) == :groups(left: :first, right: :fourth)
}
