import json
import test_tabs { BrowserTab, css, open_blank_tab, open_tab }
import ./examples { Example }
import ./helpers { longest_words, my_words, old_text, the_pair }
import ./page_helpers {
  earlier_studies, not_a_study, open_earlier, open_example, open_file, open_text, saved_study,
  write_words,
}
import ./study { Study }

with test_tabs

// What the form has when it's opened.
fn words_in(tab: BrowserTab) -> Words {
  tab.click("Your words")
  words = Words {
    headline: tab.value("Headline"),
    checked_claim: tab.value("Claim being checked"),
    credit: tab.value("Credit"),
  }

  tab.click("Cancel")
  words
}

test "my words are trimmed, and saved as one step of Undo" {
  tab = open_tab("/")
  write_words(tab, Words {
    ..my_words,
    headline: " Does studying hurt? ",
    credit: "R&D <desk>\u{A0}",
  })

  expect saved_study(tab) == Study { ..Example.grades.study(), words: my_words }
  tab.click("Undo")
  expect words_in(tab) == Words {} and tab.is_disabled("Undo")
  tab.click("Redo")
  expect words_in(tab) == my_words

  // Each line can be taken out again.
  write_words(tab, Words { headline: "  " })
  expect saved_study(tab) == Example.grades.study()
}

table Line | label: Str            | most: Int | refusal: Str {
  headline | "Headline"            | 90        | "A headline can have up to 90 characters."
  checked  | "Claim being checked" | 200       | "A claim can have up to 200 characters."
  credit   | "Credit"              | 80        | "A credit can have up to 80 characters."
}

test "a line that's too long is refused with the reason, and outer spaces don't count" {
  (line, letter) = (each(Line.all), each("x", "📈"))
  tab = open_tab("/")
  tab.click("Your words")
  tab.type(line.label, letter.repeat(line.most + 1))
  tab.click("Save")
  expect tab.texts(css("dialog .field-error")) == [line.refusal]
  expect tab.value(line.label) == letter.repeat(line.most + 1) and saved_study(tab) is none

  tab.type(line.label, "  {letter.repeat(line.most)} ")
  tab.click("Save")
  tab.click("Your words")
  expect tab.value(line.label) == letter.repeat(line.most)
}

test "a file with a line that's too long is refused" {
  good = json.encode(Study { ..the_pair(), words: longest_words })
  longest = "W".repeat(each(Line.all).most)
  tab = open_tab("/")
  open_text(tab, good.replace("\"{longest}\"", "\"{longest}W\""))
  expect tab.is_visible(not_a_study)
  expect saved_study(tab) is none
  open_text(tab, good)
  expect words_in(tab) == longest_words
}

test "my words outlast a reload and Clear grid, and reach another tab" {
  (tab, other) = (open_tab("/"), open_tab("/"))
  write_words(tab, my_words)
  expect words_in(other) == my_words
  tab.click("Clear grid")
  tab.reload()
  expect words_in(tab) == my_words
}

test "an example with my headline is my own study, in Earlier studies and in a file" {
  mine = Words { headline: "Does studying hurt?" }
  tab = open_tab("/")
  write_words(tab, mine)
  open_example(tab, "Are good coders bad talkers?")
  expect words_in(tab) == Words {}
  tab.reload()
  expect earlier_studies(tab) == ["Does studying hurt? Study hours and grades 450 students"]
  open_earlier(tab, 0)
  expect words_in(tab) == mine

  tab.click("Save to a file")
  other = open_tab("/", browser: "laptop")
  open_text(other, tab.downloads()[0].text())
  expect words_in(other) == mine
}

test "what was typed outlasts another tab's change that this one slept through" {
  tab = open_tab("/")
  tab.click("Your words")
  tab.type("Credit", "Mine")
  tab.store(:local, "study", json.encode(the_pair()), is_heard: false)
  tab.click("Save")
  expect tab.value("Credit") == "Mine" and saved_study(tab) == the_pair()
  tab.click("Save")
  expect saved_study(tab) == Study { ..the_pair(), words: Words { credit: "Mine" } }
}

test "a study, a list and a file from before there were words all open as they were" {
  tab = open_blank_tab()
  tab.store(:local, "study", old_text())
  tab.store(:local, "earlier", "[{old_text()}]")
  tab.visit("/")
  expect tab.count(css(".unread")) == 0 and words_in(tab) == Words {}
  expect earlier_studies(tab) == ["Study hours and grades 36 pupils"]
  tab.click("Save to a file")
  expect json.try_decode<Study>(tab.downloads()[0].text()) == the_pair()

  // Nor does one take on the words of the study that it replaces.
  write_words(tab, my_words)
  open_earlier(tab, 0)
  expect saved_study(tab) == the_pair()
  write_words(tab, my_words)
  open_text(tab, old_text())
  expect saved_study(tab) == the_pair()
}
