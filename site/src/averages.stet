// Averages of a measure, as exact fractions and as a reader gets them.
import ./decimals { decimal_text, is_nearest, nearest }
import ./study { Measure }

// The value is `top / bottom`, in the measure's own units.
pub data Average { top: Int, bottom: Int } where bottom > 0

// `total` adds up the people's columns or rows. Each person is at the middle of their cell.
pub fn average_of(measure: Measure, total: Int, people: Int) -> Average {
  require people > 0

  // Amounts are in hundredths, and the middles add halves.
  Average {
    top: 2 * people * measure.start.units + (2 * total + people) * measure.step.units,
    bottom: 200 * people,
  }
}

pub table Order | word: Str {
  higher        | "higher"
  lower         | "lower"
  same          | "the same"
}

pub spec fn Average.is_above(self, other: Average) -> Bool {
  @top * other.bottom > other.top * @bottom
}

spec fn Average.rounds_to(self, digits: Int, scale: Int) -> Bool {
  is_nearest(digits, @top * scale, @bottom)
}

pub fn Average.against(self, other: Average) -> Order {
  (mine, theirs) = (i128(@top) * other.bottom, i128(other.top) * @bottom)
  if mine > theirs { :higher } else if mine < theirs { :lower } else { :same }
}

fn Average.rounded(self, scale: Int) -> Int {
  require scale > 0
  claim @rounds_to(result, scale)

  nearest(i128(@top) * scale, @bottom)
}

// Two averages as they're printed, each with `places` decimals but with no point: 2.03 is 203.
pub data Printed { one: Int, other: Int, places: Int }

pub fn printed(one: Average, other: Average, measure: Measure) -> Printed {
  claim result.places > places_in_step(measure)
  claim one.rounds_to(result.one, 10.pow(result.places))
    and other.rounds_to(result.other, 10.pow(result.places))

  // The harm would be a word that the numbers beside it contradict.
  claim (result.one > result.other) == one.is_above(other)
  claim (result.one < result.other) == other.is_above(one)

  var places = places_in_step(measure) + 1
  loop {
    scale = 10.pow(places)
    pair = Printed { one: one.rounded(scale), other: other.rounded(scale), places }
    if pair.one != pair.other or one.against(other) == :same { return pair }
    places += 1
  }
}

fn places_in_step(measure: Measure) -> Int {
  hundredths = measure.step.units
  if hundredths % 100 == 0 { 0 } else if hundredths % 10 == 0 { 1 } else { 2 }
}

// Such as "higher hours (6.0 against 2.0)" or "the same hours (2.0)".
pub fn contrast_text(one: Average, other: Average, measure: Measure) -> Text {
  claim result.starts_with("higher ") == one.is_above(other)
  claim result.starts_with("lower ") == other.is_above(one)
  claim result.starts_with("the same ") == not (one.is_above(other) or other.is_above(one))

  (order, pair) = (one.against(other), printed(one, other, measure))
  (first, second) = (decimal_text(pair.one, pair.places), decimal_text(pair.other, pair.places))
  numbers = if order == :same { first } else { "{first} against {second}" }
  "{order.word} {measure.name} ({numbers})"
}
