// A value that the browser keeps for all of its tabs, and that recovers from a failed save.
//
// By itself, a `storage.slot` holds on to a change that it couldn't save. If another tab then
// saves, it neither takes that value nor saves again, however much room there is.
import json { Json }
import storage

// The parameters are those of `storage.slot`. Stet checks a change to T against saved/, but it
// can't see a key that's passed on like this. So saving.tests has a test that each key stays the
// same.
pub helper shared_slot<T: Json + Copy + Owned>(
  key: Str,
  default: T,
  shows_notice: Bool = true,
  on.outside_change,
) {
  live slot =
    storage.slot(key, default, shows_notice: shows_notice, on.outside_change: on.outside_change())

  pub live value = @slot.value
  pub live has_failed = @slot.has_failed
  pub live is_unreadable = @slot.is_unreadable

  // What the browser held when a save last failed.
  var text_at_failure: Text? = none

  // Makes the change to the newest saved value. One that wasn't saved stands in for that, until
  // another tab saves.
  pub fn change<R: Owned>(make_change: pure fn(edit T) -> R) -> R {
    catch_up()
    answer = @slot.change(make_change)
    if @slot.has_failed { @text_at_failure = Storage.get(:local, key) }
    answer
  }

  // Gives up a value that wasn't saved, if another tab has saved since.
  pub fn catch_up() {
    if not @slot.has_failed { return }
    text = Storage.get(:local, key)
    if text == @text_at_failure { return }
    @slot.set(json.try_decode<T>(text else "") else default)
    @text_at_failure = text
  }
}
