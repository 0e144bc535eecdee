// How much room a text takes. An exported file can't measure its reader's font, so there are two
// estimates.
// - `likely_width` is for a short label that's shrunk to fit a space, or that a tag is drawn
//   around. Too high a guess there would make every such label smaller than it need be.
// - `most_width` is for where a text ends, when something comes after it or it might leave the
//   figure: the breaks in a paragraph, and the rows of the key. Too low a guess there would make
//   text overlap or cut it off.
import unicode
import ./right_to_left { is_isolate_mark }
import ./shapes { Face, Label }

const joiner = '\u{200D}'

// This is a little generous for ordinary words, but a text that's full of wide letters outgrows it.
pub fn likely_width(text: Str, size: F64, face: Face = :plain) -> F64 {
  var ems = 0.0
  for letter in text.chars {
    if is_isolate_mark(letter) { continue }
    ems += match letter {
      'i' | 'j' | 'l' | 'f' | 't' | 'r' | 'I' | ' ' | '.' | ',' => 0.33
      'm' | 'w' | 'M' | 'W' | '%' | '@' => 0.95
      'A'..='Z' => 0.74
      '!'..='~' => 0.57
      else => max(0.65, 0.55 * F64(unicode.char_width(letter)))
    }
  }

  ems * size * if face == :plain { 1.0 } else { 1.08 }
}

// The same label, made smaller if it's likely to be wider than `room`.
pub fn fitted(label: Label, room: F64) -> Label {
  width = likely_width(label.text, label.size, face: label.face)
  if width <= room { label } else { Label { ..label, size: label.size * room / width } }
}

// The most room that a text should need, even if it's full of wide letters.
pub fn most_width(text: Str, size: F64, face: Face = :plain) -> F64 {
  var ems = 0.0

  // This takes "É" for an E and an accent, and "Ⅷ" for four letters.
  for letter in unicode.nfkd(text).chars {
    if unicode.mark_category(letter) == :nonspacing_mark or letter == joiner { continue }
    if is_isolate_mark(letter) { continue }
    ems += most_ems(letter) + if face == :plain or letter == ' ' { 0.0 } else { 0.2 }
  }

  ems * size
}

// These cover Arial, and the fonts that usually stand in for the letters that it lacks.
fn most_ems(letter: Char) -> F64 {
  match letter {
    'i' | 'j' | 'l' | 'f' | 't' | 'r' | 'I' | ' ' | '.' | ',' | '“' | '”' | '‘' | '’' => 0.34
    'm' | 'w' | 'M' | 'W' | '%' => 0.95
    '@' => 1.02
    'A'..='Z' | '&' => 0.78
    'a'..='z' | '0'..='9' => 0.57
    '!'..='~' | '−' | '–' | 'ß' => 0.64
    'ж' | 'м' | 'ф' | 'ш' | 'щ' | 'ы' | 'ю' | 'ψ' | 'ω' => 0.9
    'а'..='я' | 'α'..='ω' => 0.66
    '⸺' | '⸻' | '\u{FDFD}' | '\u{12000}'..='\u{1254F}' => 11.0
    else => if unicode.is_letter(letter) { 1.15 } else { 1.5 }
  }
}
