// The open study, as the browser keeps it for all of its tabs.
import widgets/toasts
import ./earlier_list
import ./examples { Example }
import ./history
import ./shared_slot { shared_slot }
import ./stroke
import ./study { Study }

pub const storage_key = "study"

const first_study = Example.grades.study()

live saved = shared_slot(storage_key, first_study, on.outside_change: give_way())

// The study without the stroke that's under way.
pub live finished = @saved.value
pub live is_unreadable = @saved.is_unreadable

// Every change to the study is saved here. A tab that was asleep, or whose last save failed, may
// have missed another's work. So the change is refused, and this returns false, if that isn't what
// this tab shows.
pub fn save(next: Study) -> ignorable Bool {
  // After a study couldn't be kept, the list stops following the other tabs. Most changes don't
  // touch it, so without this its menu would stay out of date until a study was next replaced.
  earlier_list.catch_up()

  (seen, was_unsaved) = (copy @finished, @saved.has_failed)
  was_current = @saved.change(it => {
    if it != seen { return false }
    it = copy next
    true
  })

  if not was_current {
    give_way()
    toasts.show("Another tab had changed the study, so your last change wasn’t made.", kind: :error)

    // Giving way has left no step to undo, so the list is the only way back to unsaved work.
    if was_unsaved { earlier_list.keep(seen, offers_undo: false) }
  }

  was_current
}

// Another tab has changed the study. An old step or a stroke from this tab would overwrite that.
fn give_way() {
  stroke.drop()
  history.forget()
}
