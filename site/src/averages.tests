import ./grid { Index }
import ./study { Start, Step }

// Each side is the total of some people's columns, and how many they are.
fn contrast(one: (Int, Int), other: (Int, Int), start: Start = 0, step: Step = 1) -> Text {
  measure = Measure { name: "pay", start, step }
  contrast_text(average_of(measure, one.0, one.1), average_of(measure, other.0, other.1), measure)
}

expect contrast((11, 2), (3, 2)) == "higher pay (6.0 against 2.0)"
expect contrast((3, 2), (6, 4)) == "the same pay (2.0)"

test "an average has one more decimal than the step needs, whatever the start" {
  expect contrast((0, 1), (1, 1), step: 10) == "lower pay (5.0 against 15.0)"
  expect contrast((0, 1), (1, 1), start: 1_000, step: 0.5)
    == "lower pay (1,000.25 against 1,000.75)"
  expect contrast((0, 1), (1, 1), step: 0.05) == "lower pay (0.025 against 0.075)"
  expect contrast((0, 1), (1, 1), start: 0.01) == "lower pay (0.5 against 1.5)"
}

test "halves go away from zero, and zero has no sign" {
  expect contrast((0, 1), (1, 1), start: -0.75) == "lower pay (−0.3 against 0.8)"
  expect contrast((0, 1), (1, 1), start: -0.54) == "lower pay (0.0 against 1.0)"
  expect contrast((0, 1), (0, 1), start: -0.54) == "the same pay (0.0)"
}

test "unequal averages get decimals until they differ" {
  expect contrast((75, 49), (75, 50)) == "higher pay (2.03 against 2.00)"
  expect contrast((0, 1), (2, 25), start: -0.54) == "lower pay (−0.04 against 0.04)"

  // These are as close as two halves of the fullest grid can be, and as far from zero.
  expect contrast((1, 7_199), (1, 7_200), start: -1_000_000, step: 0.01)
    == "higher pay (−999,999.9949986109 against −999,999.9949986111)"
  expect contrast((79_199, 7_200), (79_188, 7_199), start: 1_000_000, step: 1_000_000)
    == "higher pay (12,499,861.11 against 12,499,861.09)"
}

// The fraction by long division, to a number of decimals, as a whole number of the last of them.
fn by_hand(top: Int, bottom: Int, places: Int) -> Int {
  var digits = top.abs() / bottom, rest = top.abs() % bottom
  for _ in 0..places {
    (digits, rest) = (10 * digits + 10 * rest / bottom, 10 * rest % bottom)
  }

  top.sign() * if 2 * rest >= bottom { digits + 1 } else { digits }
}

test "a reader who works out two averages by hand gets what's printed" (
  start: Start,
  step: Step,
  some_columns: List<Index>,
  other_columns: List<Index>,
) {
  if some_columns.is_empty() or other_columns.is_empty() { return }
  text = contrast(
    (some_columns.sum(), some_columns.size),
    (other_columns.sum(), other_columns.size),
    start: start,
    step: step,
  )

  // The middles are added up in thousandths.
  [(a, a_bottom), (b, b_bottom)] = [some_columns, other_columns].map(
    columns => (
      columns.sum(column => 10 * start.units + 10 * column * step.units + 5 * step.units),
      1_000 * columns.size,
    )
  ) else panic("there are two lists")
  gap = i128(a) * b_bottom - i128(b) * a_bottom
  var places = if "{step}".ends_with(".00") { 1 } else if "{step}".ends_with("0") { 2 } else { 3 }
  while gap != 0 and by_hand(a, a_bottom, places) == by_hand(b, b_bottom, places) { places += 1 }

  numbers = (text.cut('(').1 else "").replace(")", "").split_text(" against ")
  expect text.starts_with(
    if gap > 0 { "higher " } else if gap < 0 { "lower " } else { "the same " }
  )
  expect numbers.all(number => number.cut('.').1?.size == places)
  read = numbers.filter_map(
    number => number.replace("−", "-").replace(",", "").replace(".", "").to_int()
  )
  expect read
    == [by_hand(a, a_bottom, places), by_hand(b, b_bottom, places)][..if gap == 0 { 1 } else { 2 }]
}
