import ./grid { Cell }

fn at(x: Index, y: Index, people: u8 = 1) -> Point { Point { x, y, people } }

test "the line is the one worked out by hand" {
  // The means are 1 and 2.5, and the slope is (1.5 + 1.5 + 0 + 5) / (1 + 1 + 0 + 4).
  trend = fit([at(0, 1, people: 2), at(1, 3), at(3, 5)]) else panic("there's no trend")
  expect trend.rise * 3 == trend.run * 4
  expect trend.row_at(1.0) == 2.5
  expect (trend.row_at(4.0) - 6.5).abs() < 1e-9
  expect trend.direction() == :rising
}

expect fit([]) is none
expect fit([at(3, 4)]) is none
expect fit([at(3, 0, people: 50), at(3, 11, people: 50), at(7, 2, people: 0)]) is none
expect fit([at(0, 4), at(9, 4)])?.direction() == :flat
expect fit([at(0, 0), at(1, 7), at(2, 0)])?.direction() == :flat
expect fit([at(0, 4), at(9, 3)])?.direction() == :falling
expect fit([at(0, 4), at(9, 3)])?.is_faint() == false

// With `along` people at each end of one diagonal, and `against` at each end of the other, the
// correlation is (along - against) / (along + against).
fn is_faint_with(along: u8, against: u8) -> Bool? {
  rising = [at(2, 3, people: along), at(9, 5, people: along)]
  falling = [at(2, 5, people: against), at(9, 3, people: against)]
  fit(rising[..] + falling)?.is_faint()
}

test "a correlation just under 0.1 is faint, and one of exactly 0.1 isn't, either way" {
  expect is_faint_with(94, 77) == true and is_faint_with(77, 94) == true
  expect is_faint_with(11, 9) == false and is_faint_with(9, 11) == false
}

test "one person decides the direction of the fullest grid, though only faintly" {
  var grid = Grid { cells: List.filled(cell_count, Cell { people: [25; 4] }) }
  expect fit(points_of(grid, :everyone))?.direction() == :flat
  grid.cells[0].people[0] = 24
  trend = fit(points_of(grid, :everyone)) else panic("there's no trend")
  expect trend.direction() == :falling and trend.is_faint()
}

test "no line nearby has a smaller squared error" (points: List<Point>) {
  trend = fit(points) else return
  (start, slope) = (trend.row_at(0.0), trend.slope())
  best = squared_error(points, start, slope)
  for lift in [-0.01, 0.0, 0.01] {
    for tilt in [-0.01, 0.0, 0.01] {
      expect best <= squared_error(points, start + lift, slope + tilt)
    }
  }
}

fn squared_error(points: [Point], start: F64, slope: F64) -> F64 {
  var total = 0.0
  for point in points {
    error = F64(point.y) - start - slope * F64(point.x)
    total += F64(point.people) * error * error
  }

  total
}
