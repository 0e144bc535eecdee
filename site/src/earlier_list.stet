// Earlier studies, as the browser keeps them for all of its tabs. earlier.stet has the rules.
import widgets/toasts
import ./earlier { is_worth_keeping, with_newest }
import ./shared_slot { shared_slot }
import ./study { Study }

pub const storage_key = "earlier"

// `keep` says for itself when a study doesn't fit.
live kept = shared_slot(storage_key, List<Study>(), shows_notice: false)

pub live studies = @kept.value
pub live is_unreadable = @kept.is_unreadable

pub fn catch_up() { @kept.catch_up() }

// Lists a study that's no longer open. If that fails, the message offers Undo as a way back to it
// only if the caller says that there is one.
pub fn keep(study: Study, offers_undo: Bool = false) {
  if not is_worth_keeping(study) { return }
  before = @kept.change(it => replace(edit it, with_newest(it, study)))

  // A list that's been damaged since it was read stays so, if the study was on top of it already.
  if not @kept.has_failed and not @kept.is_unreadable { return }

  // A slot holds on to a change that it couldn't save. It would list a study that a reload loses.
  @kept.change(it => it = copy before)
  way_back = if offers_undo { " Undo brings it back." } else { "" }
  toasts.show(
    "The study that was open couldn’t be kept under Earlier studies.{way_back}",
    kind: :error,
    duration: 0s,
  )
}
