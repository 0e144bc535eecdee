const middle = Spot { column: 5, row: 5 }

expect Width.all.map(width => Brush { tool: :erase, width }.covers(middle).size) == [1, 9, 21]
expect Brush { tool: :erase, width: :broad }.covers(Spot { column: 0, row: 11 }).size == 8

test "a spray adds its people to one group, under the brush" (
  spot: Spot,
  group: Group,
  width: Width,
  seed: u16,
) {
  brush = Brush { tool: :spray(group), width }
  var grid = Grid.empty(), rng = random.new(seed)
  brush.dab(edit grid, spot, edit rng)
  expect brush.covers(spot).sum(each => grid.count(each, :group(group))) == width.people_per_dab
  expect grid.total(:everyone) == width.people_per_dab
}

test "a brush changes only the cells that it covers, and only its own layer" (
  dabs: List<(Brush, Spot)>,
) {
  var grid = Grid.empty(), rng = random.new(1)
  for (brush, spot) in dabs {
    before = copy grid
    brush.dab(edit grid, spot, edit rng)
    changed = all_spots.filter(each => grid.at(each) != before.at(each))
    expect changed.all(each => brush.covers(spot).has(each))
    if brush.tool is :survey(_) {
      expect changed.all(each => grid.at(each).people == before.at(each).people)
    } else {
      expect changed.all(each => grid.at(each).reach == before.at(each).reach)
    }
  }
}

test "a route goes from neighbor to neighbor, all the way" (from: Spot, to: Spot) {
  var here = from
  for next in route(from, to) {
    expect 1 <= squared_distance(here, next) <= 2
    here = next
  }

  expect here == to
}
