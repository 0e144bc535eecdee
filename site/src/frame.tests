import ./helpers { uneven_step_study }
import ./study { Amount, Start, Step }

const small = Frame { left: 100.0, top: 20.0, cell: 10.0 }

// Rows count from the bottom.
expect small.spot_at(101.0, 139.0) == Spot { column: 0, row: 0 }
expect small.spot_at(219.0, 21.0) == Spot { column: 11, row: 11 }
expect small.spot_at(99.0, 50.0) is none
expect small.spot_at(150.0, 141.0) is none

test "a cell is found where it's drawn" (spot: Spot) {
  area = small.area_of(spot)
  expect small.spot_at(area.x + 1.0, area.y + 1.0) == spot
  expect small.spot_at(area.x + 9.0, area.y + 9.0) == spot
}

test "each number on an axis is at the edge that it measures, and each axis has its own name" {
  labels = small.axes(uneven_step_study([]).labels).labels
  below = labels.filter(label => label.y == 159.0).map(label => (label.x, label.text))
  expect below.size == 7
  expect [below[0], below[1], below[6]] == [(100.0, "0"), (120.0, "4"), (220.0, "24")]

  // A baseline is 4 below the middle of its digits.
  beside = labels.filter(label => label.x == 93.0).map(label => (label.y - 4.0, label.text))
  expect beside.size == 7
  expect [beside[0], beside[1], beside[6]] == [(140.0, "40"), (120.0, "50"), (20.0, "100")]

  titles = labels.filter(label => label.face == :bold)
  expect titles.map(label => (label.text, label.is_sideways, label.x < 100.0, label.y > 140.0))
    == [("Study hours", false, false, true), ("Grades", true, true, false)]
}

// The numbers below the grid, and those beside it.
fn axes_for(across: Measure, up: Measure) -> (List<Label>, List<Label>) {
  labels = small.axes(Labels { ..uneven_step_study([]).labels, across, up }).labels
  (labels.filter(label => label.y == 159.0), labels.filter(label => label.x == 93.0))
}

fn numbers_for(start: Start, step: Step) -> Text {
  measure = Measure { name: "pay", start, step }
  axes_for(measure, measure).0.map(label => label.text).join(" ")
}

test "an axis is shortened once it reaches 100,000, if it's all in whole thousands" {
  expect numbers_for(0, 5_000) == "0 10,000 20,000 30,000 40,000 50,000 60,000"
  expect numbers_for(93_000, 500).ends_with(" 99,000")
  expect numbers_for(94_000, 500) == "94k 95k 96k 97k 98k 99k 100k"
  expect numbers_for(-100_000, 12_500) == "−100k −75k −50k −25k 0 25k 50k"
  expect numbers_for(998_000, 500) == "998k 999k 1M 1.001M 1.002M 1.003M 1.004M"
  expect numbers_for(-1_000_000, 187_500) == "−1M −625k −250k 125k 500k 875k 1.25M"
  expect numbers_for(100_000, 250).starts_with("100,000 100,500 101,000 ")
}

// What a reader takes a number to mean, in hundredths.
fn read_back(text: Str) -> Int {
  unit = if text.ends_with("M") { 1e8 } else if text.ends_with("k") { 1e5 } else { 1e2 }
  digits = text.replace("−", "-").replace(",", "").replace("M", "").replace("k", "")
  number = digits.to_float() else panic("that isn't a number")
  (number * unit).round().to_int() else panic("that's too large")
}

fn expect_readable(axis: [Label], measure: Measure) {
  values = List.filled_by(7, i => measure.start.units + 2 * i * measure.step.units)
  expect axis.map(label => read_back(label.text)) == values
  expect axis.all(label => label.size == axis[0].size)

  // The widest has all the room that there is, unless it needs less.
  widths = axis.map(label => likely_width(label.text, label.size))
  expect widths.all(width => width < 40.01)
  expect axis[0].size == 13.0 or widths.any(width => width > 39.99)

  is_short =
    values.all(value => value % 100_000 == 0) and values.any(value => value.abs() >= 10_000_000)
  for i, label in axis {
    expect (label.text.ends_with("k") or label.text.ends_with("M")) == (is_short and values[i] != 0)
    expect label.text.ends_with("M") == (is_short and values[i].abs() >= 100_000_000)
  }
}

type StartInThousands = Int where -1_000 <= it <= 1_000
type StepInHalfThousands = Int where 1 <= it <= 2_000

test "an axis's numbers are exact and of one size, and are short whenever they can be" (
  any_scale: Measure,
  start: StartInThousands,
  step: StepInHalfThousands,
) {
  round_scale = Measure {
    name: "pay",
    start: Amount.units(start * 100_000),
    step: Amount.units(step * 50_000),
  }

  for (across, up) in [(any_scale, round_scale), (round_scale, any_scale)] {
    (below, beside) = axes_for(across, up)
    expect_readable(below, across)
    expect_readable(beside, up)
  }
}
