// Sets paragraphs one below another, and wraps them so that none runs out of its column.
import unicode
import ./direction { is_isolate_mark, with_isolates_carried_over }
import ./shapes { Color, Face, Label }

const joiner = '\u{200D}'

// `above` is how far the first baseline is below the one before, and `leading` is between the rest.
pub data Style { size: F64, above: F64, leading: F64, color: Color = :ink, face: Face = :plain }

// `baseline` is that of the last line so far.
pub data Column { left: F64, width: F64, baseline: F64, labels: List<Label> = [] }

// A blank paragraph takes no room. One that has none of the study's names gets no invisible marks.
pub fn Column.write(edit self, text: Str, style: Style, has_names: Bool = false) {
  Style { size, color, face, .. } = style
  lines = wrapped(text, size, face, @width)
  for i, line in if has_names { with_isolates_carried_over(lines) } else { lines } {
    @baseline += if i == 0 { style.above } else { style.leading }
    @labels.push(Label { text: line, x: @left, y: @baseline, size, color, face, anchor: :start })
  }
}

// Breaks a paragraph into lines that are no wider than `room`. It breaks within a word only if
// that's too long for a line of its own.
fn wrapped(text: Str, size: F64, face: Face, room: F64) -> List<Text> {
  var lines = List<Text>(), used = 0.0
  for word in text.words() {
    joined = used + most_width(" {word}", size, face: face)
    if not lines.is_empty() and joined <= room {
      lines[lines.size - 1].add(" {word}")
      used = joined
      continue
    }

    for i, letter in pieces_of(word, size, face, room) {
      width = most_width(letter, size, face: face)
      if i == 0 or used + width > room {
        lines.push("")
        used = 0.0
      }

      lines[lines.size - 1].add(letter)
      used += width
    }
  }

  lines
}

// A letter keeps its accents and an emoji its parts, unless they're chained into more than a line.
fn pieces_of(word: Str, size: F64, face: Face, room: F64) -> List<Text> {
  var pieces = List<Text>()
  for whole in unicode.graphemes(word) {
    if most_width(whole, size, face: face) <= room {
      pieces.push(whole)
    } else {
      for part in whole.chars { pieces.push("{part}") }
    }
  }

  pieces
}

// The most room that a text should need. `text_width` is a closer guess, but a line that's full of
// wide letters would outgrow it.
pub fn most_width(text: Str, size: F64, face: Face = :plain) -> F64 {
  var ems = 0.0

  // This takes "É" for an E and an accent, and "Ⅷ" for four letters.
  for letter in unicode.nfkd(text).chars {
    if unicode.mark_category(letter) == :nonspacing_mark or letter == joiner { continue }
    if is_isolate_mark(letter) { continue }
    ems += most_ems(letter) + if face == :plain or letter == ' ' { 0.0 } else { 0.2 }
  }

  ems * size
}

// These cover Arial, and the fonts that usually stand in for the letters that it lacks.
fn most_ems(letter: Char) -> F64 {
  match letter {
    'i' | 'j' | 'l' | 'f' | 't' | 'r' | 'I' | ' ' | '.' | ',' | '“' | '”' | '‘' | '’' => 0.34
    'm' | 'w' | 'M' | 'W' | '%' => 0.95
    '@' => 1.02
    'A'..='Z' | '&' => 0.78
    'a'..='z' | '0'..='9' => 0.57
    '!'..='~' | '−' | '–' | 'ß' => 0.64
    'ж' | 'м' | 'ф' | 'ш' | 'щ' | 'ы' | 'ю' | 'ψ' | 'ω' => 0.9
    'а'..='я' | 'α'..='ω' => 0.66
    '⸺' | '⸻' | '\u{FDFD}' | '\u{12000}'..='\u{1254F}' => 11.0
    else => if unicode.is_letter(letter) { 1.15 } else { 1.5 }
  }
}
