// How the page writes amounts, slopes, counts and lists.
import ./decimals {
  digits_text, has_decimals, is_nearest, nearest, reads_as_zero, signed, trimmed_text,
}
import ./study { Amount, Decimals, Labels, Measure }
import ./trend { Trend }

// Such as "12,000", "0.5" or "−3.25".
pub fn amount_text(amount: Amount) -> Text { trimmed_text(amount.units, Amount.places) }

// The numbers along one axis. If they're all whole thousands and one is large, they're shortened.
pub fn axis_texts(amounts: [Amount]) -> List<Text> {
  thousand: Amount = 1_000
  can_shorten = amounts.all(amount => amount.units % thousand.units == 0)
    and amounts.any(amount => amount <= -100_000 or amount >= 100_000)
  amounts.map(amount => if can_shorten {
    thousands_text(amount.units / thousand.units)
  } else {
    amount_text(amount)
  })
}

// Such as "50k" or "−1.25M". Nothing is rounded.
fn thousands_text(thousands: Int) -> Text {
  if thousands == 0 { return "0" }
  if thousands.abs() < 1_000 {
    "{trimmed_text(thousands, 0)}k"
  } else {
    "{trimmed_text(thousands, 3)}M"
  }
}

// The values that a column or a row stands for, such as "40 to 45".
pub fn band_text(measure: Measure, index: Int) -> Text {
  "{amount_text(measure.edge(index))} to {amount_text(measure.edge(index + 1))}"
}

// A slope in the measures' own units, such as "+2.5" or "−0.031". Only a trend that's exactly flat
// is written as 0.
pub fn slope_text(trend: Trend, labels: Labels) -> Text {
  claim result.starts_with("+") == (trend.rise > 0)
  claim result.starts_with("−") == (trend.rise < 0)
  claim (result == "0") == (trend.rise == 0)
  claim if trend.rise != 0 and labels.slope_decimals is some(chosen) {
    places = slope_places(trend, labels, chosen)
    has_decimals(result, places)
      and result.ends_with(digits_text(slope_digits(trend, labels, places), places))
  }

  // The harm would be to show readers a trend that looks flat, perhaps beside "reversed".
  claim if labels.slope_decimals is not none { reads_as_zero(result) == (trend.rise == 0) }

  if trend.rise == 0 { return "0" }
  size = match labels.slope_decimals {
    some(chosen) => {
      places = slope_places(trend, labels, chosen)
      digits_text(slope_digits(trend, labels, places), places)
    }
    none => automatic_size(trend, labels)
  }

  if trend.rise > 0 { "+{size}" } else { signed(trend.rise, size) }
}

// The chosen number of decimals, or the fewest more at which the slope doesn't round to nothing.
fn slope_places(trend: Trend, labels: Labels, chosen: Decimals) -> Int {
  require trend.rise != 0
  claim result >= chosen and not rounds_to_nothing(trend, labels, result)
  claim every fewer in chosen..result { rounds_to_nothing(trend, labels, fewer) }

  var places: Int = chosen
  while slope_digits(trend, labels, places) == 0 { places += 1 }

  places
}

// Whether the slope is under half of the last decimal's unit.
spec fn rounds_to_nothing(trend: Trend, labels: Labels, places: Int) -> Bool {
  2 * trend.rise.abs() * labels.up.step.units * 10.pow(places)
    < trend.run * labels.across.step.units
}

// A slope's size with `places` decimals but no point. A float would round 1.005 down.
fn slope_digits(trend: Trend, labels: Labels, places: Int) -> Int {
  require places >= 0
  claim is_nearest(
    result,
    trend.rise.abs() * labels.up.step.units * 10.pow(places),
    trend.run * labels.across.step.units,
  )

  top = i128(trend.rise.abs()) * labels.up.step.units * 10.pow(places)
  nearest(top, i128(trend.run) * labels.across.step.units)
}

// At two significant digits, these are the least sizes that round up to 10 and to 1. They're
// written as "10" and "1.0", since "10.0" and "1.00" would have a third.
const rounds_to_ten = 9.95
const rounds_to_one = 0.995

// A slope of about 10 or more is a whole number, with as many digits as that takes. A smaller one
// has two significant digits, however small it is. This works in floats, so an exact half may go
// either way.
fn automatic_size(trend: Trend, labels: Labels) -> Text {
  size = trend.slope().abs() * F64(labels.up.step.units) / F64(labels.across.step.units)
  if size >= rounds_to_ten {
    return size.round().to_int_clamped(0, Int.max_value()).with_commas()
  }

  var places = 1, scaled = size
  while scaled < rounds_to_one {
    places += 1
    scaled *= 10.0
  }

  size.to_fixed(places)
}

// Such as "450 students". The study's own word is a plural, so it won't do for one.
pub fn people_text(count: Int, labels: Labels) -> Text {
  if count == 1 { "1 person" } else { "{count.with_commas()} {labels.people}" }
}

// Such as "a, b and c".
pub fn list_text(items: [Text]) -> Text {
  if items.size < 2 { return items.join("") }
  "{items[..items.size - 1].join(", ")} and {items[items.size - 1]}"
}
