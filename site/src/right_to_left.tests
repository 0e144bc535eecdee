import ./right_to_left_helpers { drawn }

expect ["Easy", "Μέτριο", "难", "18–24", "۱۸", "\u{202A}Easy\u{202C}"].all(
  name => isolated(name) == name
)

// The first letter decides, whatever comes before it.
expect isolated("18 שנים") == "\u{2067}18 שנים\u{2069}"
expect isolated("SAT מבחן") == "\u{2066}SAT מבחן\u{2069}"
expect isolated("\u{200F}SAT מבחן") == "\u{2067}\u{200F}SAT מבחן\u{2069}"
expect isolated("١٨") == "\u{2066}١٨\u{2069}"

// Persian, Syriac, Thaana, N'Ko and Adlam.
expect ["آسان", "ܐܒ", "ހށ", "ߊߋ", "𞤀𞤁"].all(name => isolated(name).starts_with("\u{2067}"))

// A name's own override ends with it, and so does nothing else.
expect isolated("\u{202E}ab") == "\u{2066}\u{202E}ab\u{2069}"
expect isolated("א\nב\u{2029}ג") == "\u{2067}א ב ג\u{2069}"

table Part     | text: Str {
  hebrew       | "א"
  arabic       | "ب"
  latin        | "q"
  digit        | "1"
  arabic_digit | "٢"
  space        | " "
  bracket      | "("
  left_start   | "\u{2066}"
  right_start  | "\u{2067}"
  end          | "\u{2069}"
}

fn name_from(parts: [Part]) -> Text {
  parts[..min(parts.size, 32)].map(part => part.text.text()).join("")
}

test "whatever two names have in them, the text around them stays in its order" (
  one: List<Part>,
  other: List<Part>,
) {
  (first, second) = (isolated(name_from(one)), isolated(name_from(other)))
  expect drawn("a “{first}”, “{second}” (+3.3) b")
    == "a “{drawn(first)}”, “{drawn(second)}” (+3.3) b"
}

test "a name that's broken across lines goes on in its own direction, with its own marks" {
  expect with_isolates_carried_over(["a \u{2067}א", "q", "r!\u{2069} b", "c"])
    == ["a \u{2067}א\u{2069}", "\u{2067}q\u{2069}", "\u{2067}r!\u{2069} b", "c"]
  expect with_isolates_carried_over(["\u{2066}\u{202E}a", "b\u{202C}c", "d\u{2069}"])
    == ["\u{2066}\u{202E}a\u{2069}", "\u{2066}\u{202E}b\u{202C}c\u{2069}", "\u{2066}d\u{2069}"]

  // Nothing is added to text that all runs left to right, or for a mark that's outside any name.
  for lines in [["\u{2066}a".text(), "b\u{2069}"], ["\u{202B}א".text(), "ב\u{202C}"]] {
    expect with_isolates_carried_over(lines) == lines
  }
}
