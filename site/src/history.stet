// The studies that Undo and Redo can bring back.
import extra/undo
import ./study { Study }

var steps = undo.History<Study>.new(max_steps: 200)

pub live can_undo = @steps.can_undo()
pub live can_redo = @steps.can_redo()

// Call this with the open study, just before it's changed.
pub fn record(study: Study) { @steps.record(study) }

// Each of these trades the open study for its neighbor, if it has one.
pub fn step_back(take study: Study) -> Study? {
  if @steps.undo(edit study) { study } else { none }
}

pub fn step_forward(take study: Study) -> Study? {
  if @steps.redo(edit study) { study } else { none }
}

pub fn forget() { @steps.clear() }
