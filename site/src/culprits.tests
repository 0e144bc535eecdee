import ./comparison { summarize }
import ./examples { Example }
import ./helpers { Person, grid_of, misleading_survey, person, two_rising_groups }

fn blamed(people: [Person], lens: Lens) -> List<(Int, Int, Int)> {
  blame(grid_of(people), lens).culprits.map(each => (each.spot.column, each.spot.row, each.people))
}

expect blamed([], :grouping) == []
expect blamed(two_rising_groups(), :selection) == []

test "the missed cell that would turn the survey around is blamed, and not the most crowded" {
  surveyed = [person(5, 6, reach: :full), person(6, 5, reach: :full)]
  crowded = List.filled(9, person(5, 5))
  expect blamed(surveyed + crowded + [person(11, 11), person(11, 11)], :selection) == [(11, 11, 2)]
}

test "the outlier that drags everyone's line down is blamed" {
  art = [person(0, 4), person(1, 5), person(2, 6), person(3, 7)]
  far_off = List.filled(3, person(11, 0, group: :second))
  expect blamed(art + far_off, :grouping) == [(11, 0, 3)]
}

test "in the first example, putting back any blamed cell brings back the reversal" {
  grid = Example.grades.study().grid
  found = blame(grid, :grouping)
  needless = found.culprits.count(culprit => {
    var restored = copy found.corrected
    restored.put(culprit.spot, grid.at(culprit.spot))
    not compare(restored, :grouping).verdict().is_reversal
  })

  expect needless == 0
}

test "the one cell that would end a reversal is blamed, and not two others" {
  art = [person(2, 1), person(3, 1), person(5, 3)]
  biology = [person(0, 4, group: :second), person(1, 4, group: :second)]
  expect blamed(art[..] + biology, :grouping) == [(5, 3, 1)]
}

test "the list stops where the reversal ends, even if a later cell would bring it back" {
  art = [(10, 4), (11, 9), (6, 2), (7, 3), (11, 3)].map(((x, y)) => person(x, y))
  biology = [(10, 3), (2, 5), (11, 0), (0, 8), (9, 9)].map(((x, y)) => person(x, y, group: :second))
  expect blamed(art + biology, :grouping) == [(0, 8, 1), (11, 0, 1)]
}

test "of two cells that would do just as much, the lower is blamed" {
  expect blamed(misleading_survey(), :selection) == [(0, 0, 1)]
}

// The slow way: correct the cell, and fit every trend again from the start.
fn gap_without(grid: Grid, spot: Spot, lens: Lens) -> F64 {
  changed = corrected_at(grid, spot, lens)
  var gap = 0.0
  for who in lens.parts() {
    if slope(grid, who) * slope(grid, :everyone) >= 0.0 { continue }
    difference = slope(changed, :everyone) - slope(changed, who)
    gap += if slope(grid, :everyone) > 0.0 { difference } else { -difference }
  }

  gap
}

fn slope(grid: Grid, who: Who) -> F64 { summarize(grid, who).trend?.slope() else 0.0 }

fn is_reversal(grid: Grid, lens: Lens) -> Bool { compare(grid, lens).verdict().is_reversal }

fn corrected_at(grid: Grid, spot: Spot, lens: Lens) -> Grid {
  var changed = copy grid
  if lens == :selection { changed.set_reach(spot, :full) } else { changed.remove_people(spot) }
  changed
}

fn expect_narrowest(grid: Grid, spot: Spot, others: [Spot], lens: Lens) {
  gap = gap_without(grid, spot, lens)
  for other in others { expect gap <= gap_without(grid, other, lens) + 1e-9 }
}

fn check_each_step(grid: Grid, lens: Lens) {
  searched = search(grid, lens)
  var left = copy grid
  for spot in searched {
    others = all_spots.filter(other => people_at_stake(left, other, lens) > 0)
    expect is_reversal(left, lens) and others.has(spot)
    expect_narrowest(left, spot, others, lens)
    left = corrected_at(left, spot, lens)
  }

  // The list has the best cell that's enough by itself, or else keeps the search's order.
  culprits = blame(grid, lens).culprits
  spots = culprits.map(culprit => culprit.spot)
  if spots.size == 1 {
    enough_alone = all_spots.filter(spot => not is_reversal(corrected_at(grid, spot, lens), lens))
    expect_narrowest(grid, spots[0], enough_alone, lens)
  } else {
    expect spots == searched.filter(spot => spots.has(spot))
  }

  left = copy grid
  for culprit in culprits {
    expect is_reversal(left, lens) and culprit.people > 0
    left = corrected_at(left, culprit.spot, lens)
    expect culprit.after == compare(left, lens)
  }
}

test "each step of the search narrows the gap at least as much as any other cell would" (
  people: List<Person>,
  lens: Lens,
) {
  check_each_step(grid_of(people), lens)
}

test "the same holds in the examples" {
  set_time_limit(2m)
  check_each_step(Example.grades.study().grid, :grouping)
  check_each_step(Example.hiring.study().grid, :selection)
}
