import ./helpers { study_of }

const small = Frame { left: 100.0, top: 20.0, cell: 10.0 }

// Rows count from the bottom.
expect small.spot_at(101.0, 139.0) == Spot { column: 0, row: 0 }
expect small.spot_at(219.0, 21.0) == Spot { column: 11, row: 11 }
expect small.spot_at(99.0, 50.0) is none
expect small.spot_at(150.0, 141.0) is none

test "a cell is found where it's drawn" (spot: Spot) {
  area = small.area_of(spot)
  expect small.spot_at(area.x + 1.0, area.y + 1.0) == spot
  expect small.spot_at(area.x + 9.0, area.y + 9.0) == spot
}

test "each number on an axis is at the edge that it measures, and each axis has its own name" {
  labels = small.axes(study_of([]).labels).labels
  below = labels.filter(label => label.y == 159.0).map(label => (label.x, label.text))
  expect below.size == 7
  expect [below[0], below[1], below[6]] == [(100.0, "0"), (120.0, "4"), (220.0, "24")]

  // A baseline is 4 below the middle of its digits.
  beside = labels.filter(label => label.x == 93.0).map(label => (label.y - 4.0, label.text))
  expect beside.size == 7
  expect [beside[0], beside[1], beside[6]] == [(140.0, "40"), (120.0, "50"), (20.0, "100")]

  titles = labels.filter(label => label.face == :bold)
  expect titles.map(label => (label.text, label.is_sideways, label.x < 100.0, label.y > 140.0))
    == [("Study hours", false, false, true), ("Grades", true, true, false)]
}
