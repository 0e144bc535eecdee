// The study that's open, and the stroke that's being painted on it.
import random
import extra/undo
import widgets/toasts
import ./brush { Brush, Tool, Width, route }
import ./comparison { Lens, compare, telling_lens }
import ./culprits { Blame, blame }
import ./earlier { is_worth_keeping, with_newest }
import ./examples { Example }
import ./grid { Cell, Grid, Reach, Spot }
import ./shared_slot { shared_slot }
import ./study { Labels, Study }
import ./words { Words }

pub const study_key = "study"
pub const earlier_key = "earlier"

const first_study = Example.grades.study()

// A stroke is painted on a copy of the grid, so that it's kept or dropped as a whole. `spot` is
// none while the pointer is off the grid.
data Stroke { pointer: Int, brush: Brush, grid: Grid, spot: Spot? = none }

live saved = shared_slot(study_key, first_study, on.outside_change: forget_history())

// The study without the stroke that's under way.
pub live finished = @saved.value

// `keep` says for itself when a study doesn't fit.
live kept = shared_slot(earlier_key, List<Study>(), shows_notice: false)
pub live earlier_studies = @kept.value

pub live is_study_unreadable = @saved.is_unreadable
pub live is_earlier_unreadable = @kept.is_unreadable

var history = undo.History<Study>.new(max_steps: 200)
var stroke: Stroke? = none
var rng = random.new(Random.below(1_000_000_000))

pub var chosen_brush = Brush { tool: :spray(:first), width: :medium }
pub var lens = telling_lens(@finished.grid)

pub live shown = if @stroke is some(stroke) {
  Study { ..@finished, grid: stroke.grid }
} else {
  @finished
}

pub live found = compare(@shown.grid, @lens)
pub live is_painting = @stroke is not none
pub live can_undo = @history.can_undo()
pub live can_redo = @history.can_redo()

// The search waits for the end of a stroke, as its answer would jump about under the brush.
pub live blamed: Blame? = if @is_painting or not @found.verdict().is_reversal {
  none
} else {
  blame(@finished.grid, @lens)
}

pub fn choose_lens(choice: Lens) { @lens = choice }

pub fn choose_tool(tool: Tool) {
  @chosen_brush.tool = tool

  // Whoever paints the survey needs to see its line move.
  if tool is :survey(_) { @lens = :selection }
}

pub fn choose_width(width: Width) { @chosen_brush.width = width }

// Every change to the study is saved here. A tab that was asleep, or whose last save failed, may
// have missed another's work. So the change is refused if that isn't what this tab shows.
fn save(next: Study) -> ignorable Bool {
  @kept.catch_up()
  (seen, was_unsaved) = (copy @finished, @saved.has_failed)
  was_current = @saved.change(it => {
    if it != seen { return false }
    it = copy next
    true
  })

  if not was_current {
    forget_history()
    toasts.show("Another tab had changed the study, so your last change wasn’t made.", kind: :error)
    if was_unsaved { keep(seen) }
  }

  was_current
}

// Makes a change as one step of Undo, and returns false if it's refused.
fn replace_study(next: Study) -> ignorable Bool {
  drop_stroke()
  if next == @finished { return true }
  @history.record(@finished)
  save(next)
}

// Like `replace_study`, but the study that was open goes among the earlier ones.
fn start_over(next: Study) -> ignorable Bool {
  replaced = copy @finished
  if not replace_study(next) { return false }
  if replaced != next { keep(replaced) }

  true
}

fn keep(study: Study) {
  if not is_worth_keeping(study) { return }
  before = @kept.change(it => replace(edit it, with_newest(it, study)))

  // A list that's been damaged since it was read stays so, if the study was on top of it already.
  if not @kept.has_failed and not @kept.is_unreadable { return }

  // A slot holds on to a change that it couldn't save. It would list a study that a reload loses.
  @kept.change(it => it = copy before)
  way_back = if @can_undo { " Undo brings it back." } else { "" }
  toasts.show(
    "The study that was open couldn’t be kept under Earlier studies.{way_back}",
    kind: :error,
    duration: 0s,
  )
}

pub fn open_study(study: Study) {
  if start_over(study) { @lens = telling_lens(study.grid) }
}

pub fn clear_grid() { start_over(Study { ..@finished, grid: Grid.empty() }) }

pub fn replace_grid(grid: Grid) { replace_study(Study { ..@finished, grid }) }

pub fn replace_labels(labels: Labels) -> Bool {
  proved require labels.tell_groups_apart()

  replace_study(Study { ..@finished, labels })
}

pub fn replace_words(words: Words) -> Bool { replace_study(Study { ..@finished, words }) }

pub fn survey_everywhere(reach: Reach) {
  replace_grid(Grid { cells: @finished.grid.cells.map(cell => Cell { ..cell, reach }) })
  @lens = :selection
}

// In the middle of a stroke, this takes back just the stroke.
pub fn undo_step() {
  if @is_painting { return drop_stroke() }
  var study = copy @finished
  if @history.undo(edit study) { save(study) }
}

pub fn redo_step() {
  if @is_painting { return }
  var study = copy @finished
  if @history.redo(edit study) { save(study) }
}

// Another tab has changed the study. An old step or a stroke from this tab would overwrite that.
fn forget_history() {
  drop_stroke()
  @history.clear()
}

// One touch of the brush, as from the keyboard.
pub fn dab(spot: Spot) {
  if @is_painting { return }
  var grid = copy @finished.grid
  @chosen_brush.dab(edit grid, spot, edit @rng)
  replace_grid(grid)
}

// A second finger is ignored until the first has lifted.
pub fn begin_stroke(pointer: Int) {
  if @is_painting { return }
  @stroke = Stroke { pointer, brush: @chosen_brush, grid: @finished.grid }
}

pub fn paint_to(pointer: Int, to: Spot) {
  if edit @stroke is some(stroke) and stroke.pointer == pointer {
    spots = if stroke.spot is some(from) { route(from, to) } else { [to] }
    for spot in spots { stroke.brush.dab(edit stroke.grid, spot, edit @rng) }

    stroke.spot = to
  }
}

// Paints as far as the edge at which the pointer left the grid, and then lifts the brush.
pub fn paint_off_edge(pointer: Int, edge: Spot) {
  if @stroke?.pointer != pointer or @stroke?.spot is none { return }
  paint_to(pointer, edge)
  if edit @stroke is some(stroke) { stroke.spot = none }
}

pub fn end_stroke(pointer: Int) {
  if @stroke is some(stroke) and stroke.pointer == pointer { replace_grid(stroke.grid) }
}

pub fn drop_stroke() { @stroke = none }

// A spray that's held still goes on spraying. The first wait keeps a click to one dab.
task keep_spraying {
  run while @stroke?.brush.tool is some(:spray(_))
  restart on @stroke?.spot

  await sleep(300ms)
  loop {
    if edit @stroke is some(stroke) and stroke.spot is some(spot) {
      stroke.brush.dab(edit stroke.grid, spot, edit @rng)
    }

    await sleep(100ms)
  }
}

// A button that's let go in another window is never reported.
task end_stroke_on_leaving {
  loop {
    await Window.wait_for(["blur"])
    if @stroke is some(stroke) { end_stroke(stroke.pointer) }
  }
}
