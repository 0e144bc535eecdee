import ./helpers { study_of }
import ./study { Step }
import ./trend { Point, fit }

expect ["study hours", "IQ", "élan", ""].map(capitalized) == ["Study hours", "IQ", "Élan", ""]

test "a name that begins with a symbol keeps its spelling" {
  for name in ["pH levels", "eGFR", "µg of lead", "β-carotene"] { expect capitalized(name) == name }

  expect capitalized("blood pH") == "Blood pH"
}

test "only an ordinary word is given a capital, and nothing else in a name changes" {
  (latin, greek) = ("abcdefghijklmnopqrstuvwxyzé", "αβγδεζηθικλμµνξοπρστυφχψω")
  for first in (latin + greek).chars {
    for rest in ["", "g", "H", "Phone", "-Score", "rnA", "É"] {
      is_ordinary = latin.contains("{first}") and rest == unicode.lower(rest)
      for ending in ["", " levels", " in BMI"] {
        start = if is_ordinary { unicode.upper("{first}") } else { "{first}" }
        expect capitalized("{first}{rest}{ending}") == "{start}{rest}{ending}"
      }
    }
  }
}

expect amount_text(12_000) == "12,000"
expect amount_text(0.5) == "0.5"
expect amount_text(0.05) == "0.05"
expect amount_text(-0.25) == "−0.25"

expect list_text(["a"]) == "a"
expect list_text(["a", "b", "c"]) == "a, b and c"

// The slope of a row per column, when a row is `up` high and a column is `across` wide.
fn unit_slope(up: Step, across: Step) -> Text {
  var labels = study_of([]).labels
  labels.up.step = up
  labels.across.step = across
  diagonal = [Point { x: 0, y: 0, people: 1 }, Point { x: 1, y: 1, people: 1 }]
  slope_text(fit(diagonal) else panic("there's no trend"), labels)
}

expect unit_slope(5, 2) == "+2.5"
expect unit_slope(1, 3) == "+0.33"
expect unit_slope(9.99, 1) == "+10"
expect unit_slope(9.99, 10) == "+1.0"
expect unit_slope(1_000_000, 0.01) == "+100,000,000"
expect unit_slope(0.01, 1_000_000) == "+0.000000010"

test "a slope is written with its true sign, and never rounds to nothing" (
  points: List<Point>,
  up: Step,
  across: Step,
) {
  trend = fit(points) else return
  var labels = study_of([]).labels
  labels.up.step = up
  labels.across.step = across
  text = slope_text(trend, labels)
  expect text.starts_with("+") == (trend.rise > 0)
  expect text.starts_with("−") == (trend.rise < 0)
  expect text.bytes.any(letter => letter is '1'..='9') == (trend.rise != 0)
}
