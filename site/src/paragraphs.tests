import ./helpers { without_spaces }
import ./right_to_left { isolated }
import ./right_to_left_helpers { drawn, rightly_drawn }

// At this size an x is 5.7 wide, and a space is 3.4.
fn lines_of(text: Str, room: F64) -> List<Text> { wrapped(text, 10.0, :plain, room) }

expect lines_of("xx xx  xx", 27.0) == ["xx xx", "xx"]
expect lines_of("xx xx xx", 26.0) == ["xx", "xx", "xx"]
expect lines_of("x xxxxxx x", 27.0) == ["x", "xxxx", "xx x"]
expect lines_of(" \n", 27.0) == []

// An accent stays with its letter, and a flag stays whole.
expect lines_of("e\u{301}".repeat(3), 12.0) == ["e\u{301}e\u{301}", "e\u{301}"]
expect lines_of("🇳🇴🇸🇪", 50.0) == ["🇳🇴", "🇸🇪"]

// A chain of emoji counts as one letter, however long it is.
expect lines_of("📈\u{200D}".repeat(3), 35.0) == ["📈\u{200D}📈\u{200D}", "📈\u{200D}"]

test "wrapping loses nothing, and a line is too wide only if it's one letter" (
  text: Text,
  face: Face,
  room: u8,
) {
  lines = wrapped(text, 10.0, face, F64(room))
  expect without_spaces(lines.join("")) == without_spaces(text)
  for line in lines {
    expect not line.is_empty()
    expect most_width(line, 10.0, face: face) < F64(room) + 0.01 or line.char_count() == 1
  }
}

test "each paragraph begins below the last, and a blank one takes no room" {
  style = Style { size: 10.0, above: 20.0, leading: 12.0 }
  var column = Column { left: 5.0, width: 27.0, baseline: 100.0 }
  for text in ["xx xx xx", "", "x"] { column.write(text, style) }

  expect column.labels.map(label => (label.text, label.x, label.y))
    == [("xx xx", 5.0, 120.0), ("xx", 5.0, 132.0), ("x", 5.0, 152.0)]
}

test "wherever a line breaks in a name, even within a word, each part keeps the name's direction" {
  (name, is_right_to_left) = each(("אבגדה QX וז Q!", true), ("QXQX אב Q גדהוז!", false))
  text = "with “{isolated(name)}”, “{isolated(name)}” (+3.3) and"
  for room in 12..400 by 3 {
    var column = Column { left: 0.0, width: F64(room), baseline: 0.0 }
    column.write(text, Style { size: 10.0, above: 0.0, leading: 0.0 }, has_names: true)
    lines = column.labels.map(label => label.text)
    for line in lines { expect drawn(line) == rightly_drawn(line, is_right_to_left) }

    // The marks take no room.
    expect lines.size == lines_of("with “{name}”, “{name}” (+3.3) and", F64(room)).size
  }
}
