// A name from Names and scales, as it's saved and as it's shown.
import unicode
import ./right_to_left { has_right_to_left, isolated }

pub const longest_name = 32

fn is_name(text: Str) -> Bool { not text.is_blank() and text.char_count() <= longest_name }

// This is what a field of the form holds.
pub type TypedName = Text where is_name(it), "Enter a name of up to 32 letters."

// A Name isn't a Text, so it can't slip into a sentence as it's saved. `"{name}"` is the name as
// it's shown to a reader, and `Str(name)` is the name as it's saved.
pub type Name = distinct Text where is_name(Str(it))

Name is Shown {
  fn text(self) -> Text { isolated(Str(self)) }
}

// The claims on sentences write a name as the code does, so this says what that comes to.
pub proof fn a_left_to_right_name_is_shown_as_saved(name: Name) {
  claim has_right_to_left(Str(name)) or "{name}" == Str(name)
}

// The name as it's shown at the start of a line.
pub fn Name.capitalized(self) -> Text { isolated(with_capital(Str(self))) }

pub fn Name.trimmed(self) -> Name { Name(Str(self).trim()) }

// A capital would change what a symbol means. So a first word that has a capital of its own, such
// as "pH", or that begins with a Greek letter, such as "µg", is left as it is.
fn with_capital(text: Str) -> Text {
  word = text.cut(' ').0
  for first in word.chars {
    capital = unicode.title_char(first)
    if word != unicode.lower(word) or unicode.script(capital) == :greek { break }
    return "{capital}{text["{first}".size..]}"
  }

  text
}
