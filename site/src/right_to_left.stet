// Keeps a Hebrew or Arabic name from turning the sentence around it, by Unicode's invisible marks.
// names.stet applies `isolated` to every name on its way to a reader.
import unicode

const left_to_right_isolate = "\u{2066}"
const right_to_left_isolate = "\u{2067}"
const isolate_end = "\u{2069}"

// The name as it's shown. It reads in the direction of its first letter, and is like one sign to
// the text around it.
pub fn isolated(name: Str) -> Text {
  claim has_right_to_left(name) or result == name

  if not has_right_to_left(name) { return name }
  letters = name.chars.list()
  start = if letters.first_where(sets_reading_order) is some(first) and is_right_to_left(first) {
    right_to_left_isolate
  } else {
    left_to_right_isolate
  }

  // A pasted name may have marks of its own, which needn't be in pairs. Each gets a spare partner.
  (starts, ends) = (1 + letters.count(ends_isolate), 1 + letters.count(starts_isolate))
  "{start.repeat(starts)}{on_one_line(letters)}{isolate_end.repeat(ends)}"
}

// A line break or a tab, as a file may have, would cut the isolate short.
fn on_one_line(letters: [Char]) -> Text {
  var text = ""
  for letter in letters {
    text.push_char(if letter is '\0'..='\u{1F}' | '\u{85}' | '\u{2029}' { ' ' } else { letter })
  }

  text
}

// Each of a paragraph's lines is drawn by itself. So an isolate that's open at the end of one is
// closed there, and opened again on the next, with any marks that are open inside it.
pub fn with_isolates_carried_over(take lines: List<Text>) -> List<Text> {
  if not lines.any(line => has_right_to_left(line)) { return lines }

  var open = List<Char>()
  for edit line in lines {
    carried = open.map(mark => "{mark}").join("")
    for letter in line.chars { follow_marks(edit open, letter) }

    line = "{carried}{line}{isolate_end.repeat(open.count(starts_isolate))}"
  }

  lines
}

fn follow_marks(edit open: List<Char>, letter: Char) {
  if starts_isolate(letter) or (starts_embedding(letter) and not open.is_empty()) {
    open.push(letter)
  } else if ends_isolate(letter) {
    open.truncate(open.find_last_where(starts_isolate) else 0)
  } else if ends_embedding(letter) and open.last() is some(mark) and starts_embedding(mark) {
    _ = open.pop()
  }
}

pub fn has_right_to_left(text: Str) -> Bool { text.chars.any(is_right_to_left) }

// Arabic's digits count, since two of its numbers in a row would swap places. Persian's wouldn't.
fn is_right_to_left(letter: Char) -> Bool {
  match letter {
    '\u{6F0}'..='\u{6F9}' => false

    // Unicode keeps these blocks for the scripts that run from right to left.
    '\u{590}'..='\u{8FF}' | '\u{FB1D}'..='\u{FDFF}' | '\u{FE70}'..='\u{FEFE}' => true
    '\u{10800}'..='\u{10FFF}' | '\u{1E800}'..='\u{1EFFF}' => true

    // These are the invisible marks for that direction.
    '\u{200F}' | '\u{202B}' | '\u{202E}' | '\u{2067}' => true
    else => false
  }
}

// The three marks stand in for a letter of one direction or the other.
fn sets_reading_order(letter: Char) -> Bool {
  unicode.is_letter(letter) or letter is '\u{200E}' | '\u{200F}' | '\u{61C}'
}

fn starts_isolate(letter: Char) -> Bool { letter is '\u{2066}'..='\u{2068}' }
fn ends_isolate(letter: Char) -> Bool { letter == '\u{2069}' }

fn starts_embedding(letter: Char) -> Bool {
  letter is '\u{202A}' | '\u{202B}' | '\u{202D}' | '\u{202E}'
}

fn ends_embedding(letter: Char) -> Bool { letter == '\u{202C}' }

// These take no room.
pub fn is_isolate_mark(letter: Char) -> Bool { starts_isolate(letter) or ends_isolate(letter) }
