expect ["study hours", "IQ", "élan", ""].map(with_capital) == ["Study hours", "IQ", "Élan", ""]

test "a name that begins with a symbol keeps its spelling" {
  for name in ["pH levels", "eGFR", "µg of lead", "β-carotene"] {
    expect with_capital(name) == name
  }

  expect with_capital("blood pH") == "Blood pH"
}

test "only an ordinary word is given a capital, and nothing else in a name changes" {
  (latin, greek) = ("abcdefghijklmnopqrstuvwxyzé", "αβγδεζηθικλμµνξοπρστυφχψω")
  for first in (latin + greek).chars {
    for rest in ["", "g", "H", "Phone", "-Score", "rnA", "É"] {
      is_ordinary = latin.contains("{first}") and rest == unicode.lower(rest)
      for ending in ["", " levels", " in BMI"] {
        start = if is_ordinary { unicode.upper("{first}") } else { "{first}" }
        expect with_capital("{first}{rest}{ending}") == "{start}{rest}{ending}"
      }
    }
  }
}

test "a name is isolated wherever it's shown, and is saved without the marks" {
  name = Name("sat מבחן")
  expect "{name}" == "\u{2066}sat מבחן\u{2069}" and name.capitalized() == "\u{2066}Sat מבחן\u{2069}"
  expect Str(name) == "sat מבחן"
}
