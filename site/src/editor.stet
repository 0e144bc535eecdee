// The changes that can be made to the open study. Each is one step of Undo.
import ./comparison { telling_lens }
import ./earlier_list
import ./grid { Cell, Grid, Reach }
import ./history
import ./saving
import ./stroke
import ./study { Labels, Study }
import ./viewing
import ./words { Words }

// Returns false if the change is refused.
fn replace_study(next: Study) -> ignorable Bool {
  stroke.drop()
  if next == saving.finished { return true }
  history.record(saving.finished)
  saving.save(next)
}

// Like `replace_study`, but the study that was open goes among the earlier ones.
fn start_over(next: Study) -> ignorable Bool {
  replaced = copy saving.finished
  if not replace_study(next) { return false }
  if replaced != next { earlier_list.keep(replaced, offers_undo: history.can_undo) }

  true
}

pub fn open_study(study: Study) {
  if start_over(study) { viewing.choose_lens(telling_lens(study.grid)) }
}

pub fn clear_grid() { start_over(Study { ..saving.finished, grid: Grid.empty() }) }

pub fn replace_grid(grid: Grid) { replace_study(Study { ..saving.finished, grid }) }

pub fn replace_labels(labels: Labels) -> Bool {
  proved require labels.tell_groups_apart()

  replace_study(Study { ..saving.finished, labels })
}

pub fn replace_words(words: Words) -> Bool { replace_study(Study { ..saving.finished, words }) }

pub fn survey_everywhere(reach: Reach) {
  replace_grid(Grid { cells: saving.finished.grid.cells.map(cell => Cell { ..cell, reach }) })
  viewing.choose_lens(:selection)
}

// In the middle of a stroke, this takes back just the stroke.
pub fn undo_step() {
  if stroke.is_under_way { return stroke.drop() }
  if history.step_back(saving.finished) is some(study) { saving.save(study) }
}

pub fn redo_step() {
  if stroke.is_under_way { return }
  if history.step_forward(saving.finished) is some(study) { saving.save(study) }
}
