// Keeps a slot following the other tabs after a failed save.
//
// By itself, a slot holds on to a change that it couldn't save. If another tab then saves, it
// neither takes that value nor saves again, however much room there is.
import json { Json }
import storage

// `key` and `default` are the slot's own. Make every change through this.
pub helper shared_slot<T: Json + Copy + Owned>(slot: storage.slot<T>, key: Str, default: T) {
  // What the browser held when a save last failed.
  var text_at_failure: Text? = none

  // Makes the change to the newest saved value. One that wasn't saved stands in for that, until
  // another tab saves.
  pub fn change<R: Owned>(make_change: pure fn(edit T) -> R) -> R {
    catch_up()
    answer = slot.change(make_change)
    if slot.has_failed { @text_at_failure = Storage.get(:local, key) }
    answer
  }

  // Gives up a value that wasn't saved, if another tab has saved since.
  pub fn catch_up() {
    if not slot.has_failed { return }
    text = Storage.get(:local, key)
    if text == @text_at_failure { return }
    slot.set(json.try_decode<T>(text else "") else default)
    @text_at_failure = text
  }
}
