const small = Frame { left: 100.0, top: 20.0, cell: 10.0 }

// Rows count from the bottom.
expect small.spot_at(101.0, 139.0) == Spot { column: 0, row: 0 }
expect small.spot_at(219.0, 21.0) == Spot { column: 11, row: 11 }
expect small.spot_at(99.0, 50.0) is none
expect small.spot_at(150.0, 141.0) is none

test "a cell is found where it's drawn" (spot: Spot) {
  area = small.area_of(spot)
  expect small.spot_at(area.x + 1.0, area.y + 1.0) == spot
  expect small.spot_at(area.x + 9.0, area.y + 9.0) == spot
}
