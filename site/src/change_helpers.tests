// Every way in which the page changes the study, and how a test makes each.
import random
import test_tabs { BrowserTab, css }
import ./examples { Example }
import ./helpers { in_one_cell, misleading_survey, my_words, uneven_step_study }
import ./page_helpers { board, drag, open_earlier, open_example, open_file, rename, write_words }
import ./study { Study }

pub type Change =
  | stroke
  | enter_twice
  | arrow_and_enter
  | clear
  | fill
  | correct
  | example
  | file
  | earlier
  | rename_group
  | rename_measure
  | words
  | undo
  | redo

// Which example, file or earlier study a change opens.
pub data Picks {
  example: Example = :sleep,
  file: Study = uneven_step_study(misleading_survey()),
  place: Int = 1,
}

pub fn Change.make(self, tab: BrowserTab, picks: Picks = Picks {}) {
  match self {
    :stroke => drag(tab, [(0, 0), (1, 0)])
    :enter_twice => for _ in 0..2 { tab.press_in(board, "enter") }
    :arrow_and_enter => for key in ["left", "enter"] { tab.press_in(board, key) }
    :clear => tab.click("Clear grid")
    :fill => for button in ["One in four", "Fill every cell"] { tab.click(button) }
    :correct => tab.click(css(".culprits footer button"))
    :example => open_example(tab, picks.example.title)
    :file => open_file(tab, picks.file)
    :earlier => open_earlier(tab, picks.place)
    :rename_group => rename(tab, [("Group 1", "Mine")])
    :rename_measure => rename(tab, [("Up: measure", "pay")])
    :words => write_words(tab, my_words)
    :undo => tab.press("ctrl+z")
    :redo => tab.press("ctrl+shift+z")
  }
}

// `listed` is how many earlier studies there are to pick from.
pub fn Change.random_picks(self, edit rng: random.Rng, listed: Int) -> Picks {
  match self {
    :example => Picks { example: Example.all[rng.below(Example.all.size)] }
    :file => Picks { file: in_one_cell(rng.below(26)) }
    :earlier => Picks { place: rng.below(listed) }
    else => Picks {}
  }
}

// These put another study in the open one's place.
pub fn Change.starts_over(self) -> Bool { self is :example | :file | :clear | :earlier }
