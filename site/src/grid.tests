const corner = Spot { column: 0, row: 0 }

expect all_spots.size == 144
expect all_spots[14] == Spot { column: 2, row: 1 }

test "each spot has its own cell" (spot: Spot) { expect all_spots[spot.position()] == spot }

test "a share that comes out whole is exact in every cell" (spot: Spot) {
  cell = Cell { people: [8, 0, 4, 12], reach: :three_quarters }
  expect Group.all.map(group => cell.surveyed(spot, group)) == [6, 0, 3, 9]
  expect Group.all.map(group => cell.missed(spot, group)) == [2, 0, 1, 3]
  expect (cell.count(spot, :surveyed), cell.count(spot, :missed)) == (18, 6)
}

test "a grid with one person in every cell has just the share that was painted" {
  for (reach, expected) in [(Reach.quarter, 36), (:half, 72), (:three_quarters, 108)] {
    grid = Grid { cells: List.filled(cell_count, Cell { people: [0, 1, 0, 0], reach }) }
    expect (grid.total(:surveyed), grid.total(:missed)) == (expected, 144 - expected)
  }
}

// This is why README.md doesn't promise that the rounding evens out.
test "in every other column, the rounding can miss everyone, or reach twice the share" {
  for (columns, expected) in [([0, 2, 4], 0), ([1, 3, 5], 18)] {
    var grid = Grid.empty()
    for spot in all_spots.filter(spot => columns.has(spot.column)) {
      grid.put(spot, Cell { people: [1, 0, 0, 0], reach: :quarter })
    }

    expect (grid.total(:everyone), grid.total(:surveyed)) == (36, expected)
  }
}

test "a full cell takes no more of that group, but still takes another" {
  var grid = Grid.empty()
  for _ in 0..30 { grid.add_person(corner, :second) }
  grid.add_person(corner, :third)
  expect grid.at(corner).people == [0, 25, 1, 0]
  expect grid.total(:everyone) == 26
}

test "removing a cell's people leaves its survey paint" {
  var grid = Grid.empty()
  grid.set_reach(corner, :half)
  grid.add_person(corner, :first)
  grid.remove_people(corner)
  expect grid.at(corner) == Cell { reach: :half }
}
