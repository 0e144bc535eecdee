// What the page shows of the open study: the lens that's chosen, and what's found through it.
import ./chance { diagnose }
import ./comparison { Lens, telling_lens }
import ./culprits { Blame, blame }
import ./saving
import ./stroke
import ./study { Study }

pub var lens = telling_lens(saving.finished.grid)

pub fn choose_lens(choice: Lens) { @lens = choice }

pub live shown = if stroke.current is some(under_way) {
  Study { ..saving.finished, grid: under_way.grid }
} else {
  saving.finished
}

pub live diagnosis = diagnose(@shown.grid, @lens)
pub live found = @diagnosis.comparison

// The search waits for the end of a stroke, as its answer would jump about under the brush.
pub live blamed: Blame? = if stroke.is_under_way or not @found.verdict().is_reversal {
  none
} else {
  blame(saving.finished.grid, @lens)
}
