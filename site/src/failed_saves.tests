// A tab whose save failed has to behave like any other once there's room.
import json
import random
import test_tabs { BrowserTab, css, open_tab, wait }
import ./change_helpers { Change }
import ./examples { Example }
import ./helpers { old_text, the_pair }
import ./page_helpers {
  dab, earlier_counts, not_kept, not_saved, open_example, saved_or_first_study, saved_study,
  trend_rows,
}
import ./study { Study }

with test_tabs

const refused = "Another tab had changed the study, so your last change wasn’t made."
const first_example = "Does studying hurt grades?"

fn people_in(tab: BrowserTab) -> Int {
  trend_rows(tab)[0].words().list()[1].to_int() else panic("that isn't a count")
}

// Both have the fine brush, and show 451 students.
fn two_tabs() -> (BrowserTab, BrowserTab) {
  tab = open_tab("/")
  tab.click("Fine")
  dab(tab, 0, 0)
  other = open_tab("/")
  other.click("Fine")
  (tab, other)
}

test "after a failed save and another tab's, a tab catches up, and keeps what it hadn't saved" {
  (tab, other) = two_tabs()
  tab.set_storage_full(true)
  dab(tab, 1, 0)
  tab.click(css("#notices button"))
  tab.set_storage_full(false)
  for _ in 0..2 { dab(other, 2, 0) }

  for _ in 0..4 { dab(tab, 3, 0) }

  expect tab.is_visible(refused) and (people_in(tab), people_in(other)) == (456, 456)
  tab.reload()
  expect people_in(tab) == 456 and earlier_counts(tab) == [452]
  expect saved_study(tab)?.grid.cells[2].size() == 2
}

test "after a study couldn't be kept, a tab goes on sharing the list" {
  (tab, other) = two_tabs()
  tab.set_storage_full(true)
  open_example(tab, first_example)
  expect tab.is_visible(not_kept)
  tab.click(css(".toast button"))
  tab.set_storage_full(false)

  // This saves the example, as a storage that's full to its last character would have done.
  for button in ["Undo", "Redo"] { tab.click(button) }

  expect not tab.is_visible(not_saved)

  for _ in 0..2 { dab(other, 0, 0) }

  open_example(other, first_example)
  for _ in 0..3 { dab(tab, 0, 0) }

  expect earlier_counts(tab) == [452]
  open_example(tab, first_example)
  expect not tab.is_visible(not_kept)
  for each in [tab, other] {
    expect earlier_counts(each) == [453, 452]
    each.reload()
    expect earlier_counts(each) == [453, 452]
  }
}

fn shown_in(tab: BrowserTab) -> Study {
  // A browser drops downloads that come too quickly.
  wait(1s)
  count = tab.downloads().size
  tab.click("Save to a file")
  json.try_decode<Study>(tab.downloads()[count].text()) else panic("that isn't a study")
}

fn kept_in(tab: BrowserTab) -> List<Study> {
  json.try_decode<List<Study>>(tab.stored(:local, "earlier") else "[]") else panic("it's damaged")
}

// Reads the toasts, and dismisses them.
fn take_messages(tab: BrowserTab) -> Text {
  messages = tab.texts(css(".toast")).join(" ")
  while tab.count(css(".toast")) > 0 { tab.click(css(".toast:first-of-type button")) }

  messages
}

// `seen` is the saved study that the tab showed last.
data Visitor { tab: BrowserTab, seen: Study = Example.grades.study() }

fn Visitor.try_change(self, change: Change, has_room: Bool, edit rng: random.Rng) {
  (shown, stored) = (shown_in(@tab), saved_or_first_study(@tab))
  change.make(@tab, picks: change.random_picks(edit rng, kept_in(@tab).size))
  (now_shown, now_stored, messages) =
    (shown_in(@tab), saved_or_first_study(@tab), take_messages(@tab))

  // Only a spray is sure to change something.
  if change != :arrow_and_enter and now_shown == shown and not messages.contains(refused) { return }
  expect now_shown != shown

  // A change is refused just when it would overwrite work that this tab hasn't shown.
  is_behind = stored != @seen
  expect messages.contains(refused) == is_behind
  if is_behind { expect now_stored == stored }
  if is_behind or has_room { expect now_shown == now_stored }

  // A study of one's own that's replaced is kept, or the page says that it wasn't.
  is_own = shown.grid.total(:everyone) > 0 and Example.all.all(it => it.study() != shown)
  if is_own and (is_behind or change.starts_over()) {
    expect kept_in(@tab).has(shown) or messages.contains("couldn’t be kept")
  }

  if has_room { expect not messages.contains("couldn’t be kept") }
  expect earlier_counts(@tab) == kept_in(@tab).map(study => study.grid.total(:everyone))
}

test "as storage fills and empties, each of two tabs' changes is saved or refused, and none is lost" {
  set_time_limit(3m)

  // Each of these saves once at most, and leaves no form open if it's refused.
  changes: List<Change> = [:arrow_and_enter, :example, :file, :clear, :undo]
  var rng = random.new(each(0..4)), has_room = true
  var visitors = [Visitor { tab: open_tab("/") }, Visitor { tab: open_tab("/") }]
  for _ in 0..24 {
    if rng.below(if has_room { 3 } else { 2 }) == 0 { has_room = not has_room }
    for visitor in visitors { visitor.tab.set_storage_full(not has_room) }

    change = changes[rng.below(changes.size)]
    visitors[rng.below(2)].try_change(change, has_room, edit rng)
    for edit visitor in visitors {
      if shown_in(visitor.tab) == saved_or_first_study(visitor.tab) {
        visitor.seen = saved_or_first_study(visitor.tab)
      }
    }
  }
}

test "a tab that catches up without room says that its study wasn't kept, and promises no Undo" {
  (tab, _) = two_tabs()
  tab.set_storage_full(true)
  dab(tab, 1, 0)

  // The page can't write a text from before there were words back as it was.
  tab.store(:local, "study", each(json.encode(the_pair()), old_text()))
  dab(tab, 1, 0)
  expect people_in(tab) == 36 and tab.is_visible(refused) and tab.is_disabled("Undo")
  expect tab.is_visible("The study that was open couldn’t be kept under Earlier studies.")

  dab(tab, 1, 0)
  expect people_in(tab) == 37 and tab.is_visible(not_saved)
  tab.set_storage_full(false)
  dab(tab, 1, 0)
  expect saved_or_first_study(tab).grid.total(:everyone) == 38 and not tab.is_visible(not_saved)
}

test "after a failed save, a tab saves again though the saved study was damaged or removed" {
  (damage, is_still_full) = (each(some("?"), none), each(true, false))
  (tab, _) = two_tabs()
  tab.set_storage_full(true)
  dab(tab, 1, 0)
  tab.store(:local, "study", damage)
  tab.set_storage_full(is_still_full)
  dab(tab, 1, 0)
  expect people_in(tab) == 450 and tab.is_visible(refused)

  tab.set_storage_full(false)
  dab(tab, 1, 0)
  tab.reload()
  expect people_in(tab) == 451 and earlier_counts(tab) == if is_still_full { [] } else { [452] }
  expect tab.is_visible("The saved study couldn’t be read.") == (damage is not none)
}
