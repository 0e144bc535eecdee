// Sets paragraphs one below another, and wraps them so that none runs out of its column.
import unicode
import ./right_to_left { with_isolates_carried_over }
import ./shapes { Color, Face, Label }
import ./widths { most_width }

// `above` is how far the first baseline is below the one before, and `leading` is between the rest.
pub data Style { size: F64, above: F64, leading: F64, color: Color = :ink, face: Face = :plain }

// `baseline` is that of the last line so far.
pub data Column { left: F64, width: F64, baseline: F64, labels: List<Label> = [] }

// A blank paragraph takes no room. One that has none of the study's names gets no invisible marks.
pub fn Column.write(edit self, text: Str, style: Style, has_names: Bool = false) {
  Style { size, color, face, .. } = style
  lines = wrapped(text, size, face, @width)
  for i, line in if has_names { with_isolates_carried_over(lines) } else { lines } {
    @baseline += if i == 0 { style.above } else { style.leading }
    @labels.push(Label { text: line, x: @left, y: @baseline, size, color, face, anchor: :start })
  }
}

// Breaks a paragraph into lines that are no wider than `room`. It breaks within a word only if
// that's too long for a line of its own.
fn wrapped(text: Str, size: F64, face: Face, room: F64) -> List<Text> {
  var lines = List<Text>(), used = 0.0
  for word in text.words() {
    joined = used + most_width(" {word}", size, face: face)
    if not lines.is_empty() and joined <= room {
      lines[lines.size - 1].add(" {word}")
      used = joined
      continue
    }

    for i, letter in pieces_of(word, size, face, room) {
      width = most_width(letter, size, face: face)
      if i == 0 or used + width > room {
        lines.push("")
        used = 0.0
      }

      lines[lines.size - 1].add(letter)
      used += width
    }
  }

  lines
}

// A letter keeps its accents and an emoji its parts, unless they're chained into more than a line.
fn pieces_of(word: Str, size: F64, face: Face, room: F64) -> List<Text> {
  var pieces = List<Text>()
  for whole in unicode.graphemes(word) {
    if most_width(whole, size, face: face) <= room {
      pieces.push(whole)
    } else {
      for part in whole.chars { pieces.push("{part}") }
    }
  }

  pieces
}
