test "the form gives back whatever it's given" (
  across: Measure,
  up: Measure,
  names: [Name; 6],
  slope_decimals: Decimals?,
) {
  (people, slope_unit, groups) = (names[0], names[1], names[2..].list())
  labels = Labels { people, across, up, slope_unit, slope_decimals, groups }
  expect TypedLabels.of(labels).to_labels() == labels
}
