import ./helpers { uneven_step_study }
import ./study { Step }
import ./trend { Point, Sums, fit }

expect amount_text(12_000) == "12,000"
expect amount_text(0.5) == "0.5"
expect amount_text(0.05) == "0.05"
expect amount_text(-0.25) == "−0.25"

expect list_text(["a"]) == "a"
expect list_text(["a", "b", "c"]) == "a, b and c"

// The slope of a row per column, when a row is `up` high and a column is `across` wide.
fn unit_slope(up: Step, across: Step) -> Text {
  var labels = uneven_step_study([]).labels
  labels.up.step = up
  labels.across.step = across
  diagonal = [Point { x: 0, y: 0, people: 1 }, Point { x: 1, y: 1, people: 1 }]
  slope_text(fit(diagonal) else panic("there's no trend"), labels)
}

expect unit_slope(5, 2) == "+2.5"
expect unit_slope(1, 3) == "+0.33"
expect unit_slope(9.99, 1) == "+10"
expect unit_slope(9.99, 10) == "+1.0"
expect unit_slope(1_000_000, 0.01) == "+100,000,000"
expect unit_slope(0.01, 1_000_000) == "+0.000000010"

test "whatever the decimals, a slope is written with its true sign, and never rounds to nothing" (
  points: List<Point>,
  up: Step,
  across: Step,
  choice: Decimals?,
) {
  trend = fit(points) else return
  var labels = uneven_step_study([]).labels
  (labels.up.step, labels.across.step, labels.slope_decimals) = (up, across, choice)
  text = slope_text(trend, labels)
  expect text.starts_with("+") == (trend.rise > 0)
  expect text.starts_with("−") == (trend.rise < 0)
  expect text.bytes.any(letter => letter is '1'..='9') == (trend.rise != 0)
}

// The line climbs `rows` from one column to the next.
fn rounded_slope(rows: Int, up: Step, across: Step, places: Decimals) -> Text {
  var labels = uneven_step_study([]).labels
  (labels.up.step, labels.across.step, labels.slope_decimals) = (up, across, places)
  ends = [
    Point { x: 0, y: max(0, -rows), people: 400 },
    Point { x: 1, y: max(0, rows), people: 400 },
  ]
  slope_text(fit(ends) else panic("there's no trend"), labels)
}

test "with decimals chosen, an exact half goes away from zero, and just under it doesn't" {
  expect [1, -1].map(rows => rounded_slope(rows, 2.01, 2, 2)) == ["+1.01", "−1.01"]
  expect [1, -1].map(rows => rounded_slope(rows, 2.5, 1, 0)) == ["+3", "−3"]
  expect rounded_slope(1, 999_999.99, 400_000, 0) == "+2"
}

test "chosen decimals keep trailing zeros and commas" {
  expect rounded_slope(1, 9.99, 1, 1) == "+10.0"
  expect rounded_slope(1, 1_234.5, 1, 0) == "+1,235"
  expect rounded_slope(1, 1_234.5, 1, 3) == "+1,234.500"
  expect rounded_slope(-11, 1_000_000, 0.01, 3) == "−1,100,000,000.000"
}

test "a slope that would round to nothing gets the fewest further decimals that show it" {
  steps: List<Step> = [5, 4.99, 0.96, 0.5, 0.49]
  expect steps.map(up => rounded_slope(1, up, 10, 0)) == ["+1", "+0.5", "+0.1", "+0.1", "+0.05"]
  for places in 0..=3 {
    expect [1, -1, 0].map(rows => rounded_slope(rows, 0.01, 1_000_000, places))
      == ["+0.00000001", "−0.00000001", "0"]
  }
}

test "the smallest slope that a grid could have still shows" {
  // No rise is under 1, and no run is over that of 14,400 people split between the outer columns.
  trend = Sums { people: 1, xy: 1, xx: 7_200 * 7_200 * 121 }.trend() else panic("there's no trend")
  var labels = uneven_step_study([]).labels
  (labels.up.step, labels.across.step, labels.slope_decimals) = (0.01, 1_000_000, 0)
  expect slope_text(trend, labels) == "+0.000000000000000002"
}

// Long division, as on paper, to one more digit than is kept. It goes on if that leaves nothing.
fn by_hand(top: i128, bottom: i128, places: Int) -> Text {
  var kept = Int(top / bottom), rest = top % bottom
  for _ in 0..places {
    (kept, rest) = (10 * kept + Int(10 * rest / bottom), 10 * rest % bottom)
  }

  if 10 * rest / bottom >= 5 { kept += 1 }
  if kept == 0 and top != 0 { return by_hand(top, bottom, places + 1) }
  digits = kept.zero_pad(places + 1)
  point = digits.size - places
  if places == 0 { digits } else { "{digits[..point]}.{digits[point..]}" }
}

test "a slope with chosen decimals is what long division gives" (
  points: List<Point>,
  up: Step,
  across: Step,
  places: Decimals,
) {
  trend = fit(points) else return
  var labels = uneven_step_study([]).labels
  (labels.up.step, labels.across.step, labels.slope_decimals) = (up, across, places)
  size = by_hand(i128(trend.rise.abs()) * up.units, i128(trend.run) * across.units, places)
  expect slope_text(trend, labels).replace(",", "")
    == if trend.rise > 0 { "+{size}" } else if trend.rise < 0 { "−{size}" } else { "0" }
}
