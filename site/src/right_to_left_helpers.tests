// Works out the order in which a line is drawn, since a test can't measure single letters. It has
// as much of the Unicode Bidirectional Algorithm as plain Latin, Hebrew and Arabic need, with
// isolates. It doesn't pair brackets, since a line break can part them.

type Kind = left | right | digit | arabic_digit | separator | neutral

// A piece is one letter, or all of an isolate as it's drawn.
data Piece { text: Text, kind: Kind, level: Int = 0 }

table kind_of(letter: Char) -> Kind {
  '0'..='9'              => :digit
  '\u{660}'..='\u{669}'  => :arabic_digit
  '\u{5D0}'..='\u{5EA}'  => :right
  '\u{621}'..='\u{64A}'  => :right
  'a'..='z' or 'A'..='Z' => :left
  '.' or ',' or ':'      => :separator
  else                   => :neutral
}

// The line's letters from left to right, without its invisible marks.
pub fn drawn(line: Str, is_right_to_left: Bool = false) -> Text {
  base = if is_right_to_left { Kind.right } else { :left }
  var pieces = pieces_of(line)
  resolve_numbers(edit pieces, base)
  for at in 0..pieces.size { pieces[at].level = level_at(pieces, at, base) }

  for level in [2, 1] { reverse_runs(edit pieces, level) }

  pieces
    .map(piece => match piece.text[..] {
      "(" if piece.level == 1 => ")"
      ")" if piece.level == 1 => "("
      else => piece.text
    })
    .join("")
}

fn pieces_of(line: Str) -> List<Piece> {
  var pieces = List<Piece>(), inner = "", depth = 0, is_right_to_left = false
  for letter in line.chars {
    if letter == '\u{2069}' and depth > 0 {
      depth -= 1
      if depth == 0 {
        pieces.push(Piece {
          text: drawn(inner, is_right_to_left: is_right_to_left),
          kind: :neutral,
        })

        continue
      }
    }

    if depth > 0 {
      inner.push_char(letter)
    } else if letter is '\u{2066}' | '\u{2067}' {
      (inner, is_right_to_left) = ("", letter == '\u{2067}')
    } else if letter != '\u{2069}' {
      pieces.push(Piece { text: "{letter}", kind: kind_of(letter) })
    }

    if letter is '\u{2066}' | '\u{2067}' { depth += 1 }
  }

  // The end of the line closes an isolate.
  if depth > 0 { return pieces_of("{line}\u{2069}") }
  pieces
}

// A number takes in its point, and goes along with the last letter before it.
fn resolve_numbers(edit pieces: List<Piece>, base: Kind) {
  for at in 1..pieces.size - 1 {
    is_inside = pieces[at - 1].kind == :digit and pieces[at + 1].kind == :digit
    if is_inside and pieces[at].kind == :separator { pieces[at].kind = :digit }
  }

  var last = base
  for edit piece in pieces {
    if piece.kind is :left | :right { last = piece.kind }
    if piece.kind == :digit and last == :left { piece.kind = :left }
  }
}

table side_of(kind: Kind) -> Kind? {
  :left                             => :left
  :right or :digit or :arabic_digit => :right
  else                              => none
}

fn level_at(pieces: [Piece], at: Int, base: Kind) -> Int {
  if pieces[at].kind is :digit | :arabic_digit { return 2 }
  before = pieces[..at + 1].filter_map(piece => side_of(piece.kind)).last() else base
  after = pieces[at..].filter_map(piece => side_of(piece.kind)).first() else base
  side = if before == after { before } else { base }
  if side == :right { 1 } else if base == :right { 2 } else { 0 }
}

fn reverse_runs(edit pieces: List<Piece>, level: Int) {
  var start = 0
  for at in 0..=pieces.size {
    if at < pieces.size and pieces[at].level >= level { continue }
    pieces[start..at].reverse()
    start = at + 1
  }
}

// How a line should be drawn: as it's written, but with each name or part of one in its own order.
// A name here is made of Hebrew or Arabic, Q, X and spaces, and ends with "!".
pub fn rightly_drawn(line: Str, is_right_to_left: Bool) -> Text {
  var done = "", name = ""
  for letter in "{line}\n".chars {
    if letter is '\u{2066}'..='\u{2069}' { continue }
    is_in_name = letter is '\u{590}'..='\u{6FF}' | 'Q' | 'X' | '!'
    if is_in_name or (letter == ' ' and not name.is_empty()) { name.push_char(letter) }
    if letter == '!' or not (is_in_name or letter == ' ') {
      done.add(drawn(name, is_right_to_left: is_right_to_left))
      name = ""
    }

    if not is_in_name and name.is_empty() { done.push_char(letter) }
  }

  done.trim()
}

test "the model garbles bare names as Chromium does" {
  expect drawn("with “קל”, “קשה” averages") == "with “השק“ ,”לק” averages"
  expect drawn("lower درجات (−2.8 points per hour)") == "lower 2.8−) تاجرد points per hour)"
  expect drawn("1 \u{2067}קל (ab 2)!\u{2069}, 3") == "1 !(ab 2) לק, 3"
}
