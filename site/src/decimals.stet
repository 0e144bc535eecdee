// Rounds exact fractions, and writes the digits and the sign of a number. A number with decimals is
// passed as its `digits` without the point, and how many `places` come after that.

// Whether no whole number is nearer than `whole` to `top / bottom`. Of two that are as near, it has
// to be the one that's further from zero.
pub spec fn is_nearest(whole: Int, top: Int, bottom: Int) -> Bool {
  twice_the_error = 2 * (whole * bottom - top)
  if top < 0 { -bottom <= twice_the_error < bottom } else { -bottom < twice_the_error <= bottom }
}

pub fn nearest(top: i128, bottom: i128) -> Int {
  require bottom > 0
  claim is_nearest(result, top, bottom)

  size = Int((2 * top.abs() + bottom) / (2 * bottom))
  if top < 0 { -size } else { size }
}

pub spec fn has_decimals(text: Str, places: Int) -> Bool {
  if places == 0 { return not text.bytes.has('.') }
  text.size > places and text[text.size - places - 1] == '.'
}

pub spec fn reads_as_zero(text: Str) -> Bool { not text.bytes.any(letter => letter is '1'..='9') }

// A number's size, with all of its places. So 123450 with two places is "1,234.50".
pub fn digits_text(digits: Int, places: Int) -> Text {
  require digits >= 0 and places >= 0
  claim has_decimals(result, places)
  claim digits == 0 or not reads_as_zero(result)

  if places == 0 { return digits.with_commas() }
  scale = 10.pow(places)
  "{(digits / scale).with_commas()}.{(digits % scale).zero_pad(places)}"
}

// Puts a minus sign before the size of a number that's below zero.
pub fn signed(number: Int, size: Str) -> Text {
  if number < 0 { "−{size}" } else { size }
}

// Such as "−1,234.50". The sign is that of the digits, so a rounded number is never "−0.0".
pub fn decimal_text(digits: Int, places: Int) -> Text {
  claim result.starts_with("−") == (digits < 0)

  signed(digits, digits_text(digits.abs(), places))
}

// The same without the zeros that end its decimals, as in "−1,234.5" or "12".
pub fn trimmed_text(digits: Int, places: Int) -> Text {
  if places > 0 and digits % 10 == 0 { return trimmed_text(digits / 10, places - 1) }
  decimal_text(digits, places)
}
