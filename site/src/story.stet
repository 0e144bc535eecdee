// All that a figure says in sentences, whatever its layout.
import ./caption { caption, headline }
import ./chance { Diagnosis }
import ./study { Labels }
import ./words { Words }

const quotation_marks: List<Text> = ["\"", "“", "”", "„"]

// These are in the order that they're read. One that there's nothing for is empty.
pub data Story {
  own_headline: Text = "",
  claim_line: Text = "",
  headline: Text,
  caption: Text,
  explanation: Text = "",
  credit: Text = "",
}

pub fn story_of(diagnosis: Diagnosis, explanation: Text, labels: Labels, own: Words) -> Story {
  words = own.trimmed()
  Story {
    own_headline: words.headline,
    claim_line: claim_line(words.checked_claim),
    headline: headline(diagnosis),
    caption: caption(diagnosis, labels),
    explanation,
    credit: words.credit,
  }
}

// A claim may have been pasted with quotation marks of its own.
fn claim_line(checked: Str) -> Text {
  if checked.is_empty() { return "" }
  is_quoted = quotation_marks.any(mark => checked.starts_with(mark))
    and quotation_marks.any(mark => checked.ends_with(mark))
  if is_quoted { "The claim: {checked}" } else { "The claim: “{checked}”" }
}

pub fn Story.to_copy(self) -> Text {
  findings =
    joined(["{@headline}.", @caption, @explanation, "(Made-up data, for illustration.)"], " ")
  joined([@own_headline, @claim_line, findings, @credit], "\n")
}

// For those who can't see the figure, this is what's above the charts.
pub fn Story.title(self) -> Text { joined([@own_headline, @claim_line, @headline], "\n") }

// And this is what's below them.
pub fn Story.description(self) -> Text { joined([@caption, @explanation, @credit], "\n") }

fn joined(parts: [Text], separator: Str) -> Text {
  parts.filter(part => not part.is_empty()).join(separator)
}
