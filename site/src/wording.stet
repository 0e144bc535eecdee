// How the page writes its names and numbers.
import unicode
import ./study { Amount }

pub fn capitalized(text: Str) -> Text {
  for first in text.chars { return "{unicode.title_char(first)}{text["{first}".size..]}" }

  ""
}

// Such as "12,000", "0.5" or "−3.25".
pub fn amount_text(amount: Amount) -> Text {
  hundredths = amount.units.abs()
  sign = if amount < 0 { "−" } else { "" }
  fraction = match hundredths % 100 {
    0 => ""
    part if part % 10 == 0 => ".{part / 10}"
    part => ".{part.zero_pad(2)}"
  }

  "{sign}{(hundredths / 100).with_commas()}{fraction}"
}
