// The author's own words, which go on the figure with the page's.
import unicode

// Outer spaces don't count, since they're trimmed.
fn fits(line: Str, most: Int) -> Bool { unicode.trim(line).char_count() <= most }

pub type Headline = Text where fits(it, 90), "A headline can have up to 90 characters."
pub type CheckedClaim = Text where fits(it, 200), "A claim can have up to 200 characters."
pub type Credit = Text where fits(it, 80), "A credit can have up to 80 characters."

// A line that's blank is left out wherever the words are shown.
pub data Words { headline: Headline = "", checked_claim: CheckedClaim = "", credit: Credit = "" }

pub fn Words.trimmed(self) -> Words {
  Words {
    headline: unicode.trim(@headline),
    checked_claim: unicode.trim(@checked_claim),
    credit: unicode.trim(@credit),
  }
}
