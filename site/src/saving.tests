// How the open study and the earlier ones are saved: across reloads and tabs, and with no room.
// unread_notice.tests has what happens to a saved text that can't be read.
import json
import random
import test_tabs { BrowserTab, css, open_blank_tab, open_tab, wait }
import ./change_helpers { Change }
import ./examples { Example }
import ./helpers {
  in_one_cell, misleading_survey, old_text, person, the_pair, two_rising_groups, uneven_step_study,
}
import ./page_helpers {
  dab, earlier_counts, earlier_studies, marks_of, not_kept, not_saved, open_earlier, open_example,
  open_file, point_at_cell, saved_or_first_study, saved_study, text_of, trend_rows,
}
import ./study { Study }

with test_tabs

const refused = "Another tab had changed the study, so your last change wasn’t made."
const first_example = "Does studying hurt grades?"

fn people_in(tab: BrowserTab) -> Int {
  trend_rows(tab)[0].words().list()[1].to_int() else panic("that isn't a count")
}

// Both have the fine brush, and show 451 students.
fn two_tabs() -> (BrowserTab, BrowserTab) {
  tab = open_tab("/")
  tab.click("Fine")
  dab(tab, 0, 0)
  other = open_tab("/")
  other.click("Fine")
  (tab, other)
}

// This leaves a step to undo, one to redo, a reversal to remedy and two earlier studies.
fn ready_for_any_change() -> BrowserTab {
  tab = open_blank_tab()
  tab.store(:local, "study", json.encode(uneven_step_study([])))
  tab.visit("/")
  open_file(tab, the_pair())
  open_file(tab, uneven_step_study(two_rising_groups() + [person(0, 7)]))
  tab.click("Clear grid")
  tab.click("Undo")
  tab
}

// While there's room, a change is saved, and overwrites no other tab's work.

// A key that changed would lose what people have saved.
test "the study, the earlier ones and the dismissed notices are kept under the keys they've always had" {
  tab = open_blank_tab()
  tab.store(:local, "study", old_text())
  tab.store(:local, "earlier", json.encode([in_one_cell(7)].list()))
  tab.store(:local, "study.unread", "?")
  tab.store(:local, "earlier.unread", "!")
  tab.store(:local, "dismissed", `{"texts":["?"]}`)
  tab.visit("/")
  expect people_in(tab) == 36 and earlier_counts(tab) == [7]
  expect text_of(tab, ".unread p") == "The earlier studies couldn’t be read."
}

test "the study is still there after a reload, and so is an Undo" {
  tab = open_tab("/")
  open_example(tab, "Are good coders bad talkers?")
  tab.click("Clear grid")
  tab.click("Undo")
  tab.reload()
  expect text_of(tab, "#headline") == "The survey gets the trend backwards"
}

test "neither Undo nor a stroke under way overwrites another tab's work" {
  tab = open_tab("/")
  dab(tab, 0, 0)
  tab.click("Erase people")
  point_at_cell(tab, 2, 8)
  tab.pointer_down()
  other = open_tab("/")
  open_example(other, "Are good coders bad talkers?")
  tab.pointer_up()
  expect marks_of(tab, "first") == 330 and marks_of(other, "first") == 330
  expect tab.is_disabled("Undo")
}

test "a tab that slept through another's work doesn't paint over it" {
  tab = open_tab("/")
  theirs = json.encode(uneven_step_study(two_rising_groups()))
  tab.store(:local, "study", theirs, is_heard: false)
  dab(tab, 0, 0)
  expect trend_rows(tab)[0] == "Everyone 4 −2.2"
  expect tab.stored(:local, "study") == theirs
  expect tab.is_visible("Another tab had changed the study, so your last change wasn’t made.")

  // Now that it has caught up, it paints on their study.
  dab(tab, 0, 0)
  expect marks_of(tab, "first") == 2 + 5
}

test "whatever this tab does, another tab's work is still saved, or is one Undo away" {
  set_time_limit(2m)
  (change, is_heard) = (each(Change.all), each(true, false))
  tab = ready_for_any_change()
  theirs = json.encode(uneven_step_study(two_rising_groups()))
  tab.store(:local, "study", theirs, is_heard: is_heard)
  change.make(tab)
  if tab.stored(:local, "study") != theirs { tab.press("ctrl+z") }
  expect tab.stored(:local, "study") == theirs
}

test "a tab keeps what another added to the list, even if it slept through that" {
  is_heard = each(true, false)
  (tab, other) = (open_tab("/"), open_tab("/", browser: "elsewhere"))
  for each in [tab, other] { open_file(each, the_pair()) }

  // Only a write that the test makes can go unheard, so the second tab's are copied across.
  open_example(other, "Are good coders bad talkers?")
  for key in other.stored_keys(:local) {
    tab.store(:local, key, other.stored(:local, key), is_heard: is_heard)
  }

  other.close()

  // A tab that slept refuses its first change, and catches up.
  tab.click("Fine")
  for _ in 0..if is_heard { 1 } else { 2 } { dab(tab, 0, 0) }

  tab.click("Clear grid")
  expect earlier_counts(tab) == [601, 36]
  open_earlier(tab, 1)
  expect saved_or_first_study(tab) == the_pair()
}

// With no room, the page goes on, and says what it couldn't save.

test "painting goes on when the browser has no room to save it" {
  tab = open_tab("/")
  tab.set_storage_full(true)
  dab(tab, 0, 0)
  dab(tab, 0, 0)
  expect marks_of(tab, "first") == 160
  tab.click("Undo")
  tab.set_storage_full(false)
  dab(tab, 0, 0)
  tab.reload()
  expect marks_of(tab, "first") == 160
}

test "whatever the change, the page says so if it couldn't be saved" {
  set_time_limit(2m)
  change = each(Change.all)
  tab = ready_for_any_change()
  tab.set_storage_full(true)
  expect not tab.is_visible(not_saved)
  change.make(tab)
  expect tab.is_visible(not_saved)
}

test "with no room, a dab shows but isn't saved, and a cleared study isn't kept but can be undone" {
  tab = open_tab("/")
  tab.set_storage_full(true)
  dab(tab, 0, 0)
  expect marks_of(tab, "first") == 155 and tab.is_visible(not_saved)
  expect not tab.is_visible(not_kept)

  tab.click("Clear grid")
  expect marks_of(tab, "first") == 0 and tab.is_visible(not_kept) and earlier_studies(tab) == []
  tab.click("Undo")
  expect marks_of(tab, "first") == 155
}

test "a study that there's no room for isn't listed, and costs the list nothing" {
  tab = open_tab("/")
  for people in 1..=11 { open_file(tab, in_one_cell(people)) }

  expect not tab.is_visible(not_kept)
  tab.set_storage_full(true)
  tab.click("Clear grid")
  expect tab.is_visible(not_kept) and marks_of(tab, "first") == 0
  expect earlier_counts(tab) == [10, 9, 8, 7, 6, 5, 4, 3, 2, 1]

  // The list still follows other tabs, and can be added to once there's room.
  tab.set_storage_full(false)
  tab.store(:local, "earlier", json.encode([the_pair()].list()))
  for button in ["Undo", "Clear grid"] { tab.click(button) }

  tab.reload()
  expect earlier_counts(tab) == [11, 36]
}

test "a study isn't taken to be kept in a list that's been damaged meanwhile" {
  tab = open_tab("/")
  open_file(tab, the_pair())
  for button in ["Clear grid", "Undo"] { tab.click(button) }

  tab.store(:local, "earlier", "?")
  tab.click("Clear grid")
  expect tab.is_visible(not_kept)
}

test "the notice that nothing was saved doesn't cover the one that a study wasn't kept" {
  tab = ready_for_any_change()
  tab.set_storage_full(true)
  open_file(tab, uneven_step_study(misleading_survey()))
  tab.click("Clear grid")
  for width in [1280, 900, 600, 360, 320] {
    tab.resize(width, 800)
    notice = tab.bounding_box(css("#notices"))
    expect tab.bounding_boxes(css(".toast")).all(toast => not toast.overlaps(notice))
  }
}

// A tab whose save failed has to behave like any other once there's room.

test "after a failed save and another tab's, a tab catches up, and keeps what it hadn't saved" {
  (tab, other) = two_tabs()
  tab.set_storage_full(true)
  dab(tab, 1, 0)
  tab.click(css("#notices button"))
  tab.set_storage_full(false)
  for _ in 0..2 { dab(other, 2, 0) }

  for _ in 0..4 { dab(tab, 3, 0) }

  expect tab.is_visible(refused) and (people_in(tab), people_in(other)) == (456, 456)
  tab.reload()
  expect people_in(tab) == 456 and earlier_counts(tab) == [452]
  expect saved_study(tab)?.grid.cells[2].size() == 2
}

test "after a study couldn't be kept, a tab goes on sharing the list" {
  (tab, other) = two_tabs()
  tab.set_storage_full(true)
  open_example(tab, first_example)
  expect tab.is_visible(not_kept)
  tab.click(css(".toast button"))
  tab.set_storage_full(false)

  // This saves the example, as a storage that's full to its last character would have done.
  for button in ["Undo", "Redo"] { tab.click(button) }

  expect not tab.is_visible(not_saved)

  for _ in 0..2 { dab(other, 0, 0) }

  open_example(other, first_example)
  for _ in 0..3 { dab(tab, 0, 0) }

  expect earlier_counts(tab) == [452]
  open_example(tab, first_example)
  expect not tab.is_visible(not_kept)
  for each in [tab, other] {
    expect earlier_counts(each) == [453, 452]
    each.reload()
    expect earlier_counts(each) == [453, 452]
  }
}

test "a tab that catches up without room says that its study wasn't kept, and promises no Undo" {
  (tab, _) = two_tabs()
  tab.set_storage_full(true)
  dab(tab, 1, 0)

  // The page can't write a text from before there were words back as it was.
  tab.store(:local, "study", each(json.encode(the_pair()), old_text()))
  dab(tab, 1, 0)
  expect people_in(tab) == 36 and tab.is_visible(refused) and tab.is_disabled("Undo")
  expect tab.is_visible("The study that was open couldn’t be kept under Earlier studies.")

  dab(tab, 1, 0)
  expect people_in(tab) == 37 and tab.is_visible(not_saved)
  tab.set_storage_full(false)
  dab(tab, 1, 0)
  expect saved_or_first_study(tab).grid.total(:everyone) == 38 and not tab.is_visible(not_saved)
}

test "after a failed save, a tab saves again though the saved study was damaged or removed" {
  (damage, is_still_full) = (each(some("?"), none), each(true, false))
  (tab, _) = two_tabs()
  tab.set_storage_full(true)
  dab(tab, 1, 0)
  tab.store(:local, "study", damage)
  tab.set_storage_full(is_still_full)
  dab(tab, 1, 0)
  expect people_in(tab) == 450 and tab.is_visible(refused)

  tab.set_storage_full(false)
  dab(tab, 1, 0)
  tab.reload()
  expect people_in(tab) == 451 and earlier_counts(tab) == if is_still_full { [] } else { [452] }
  expect tab.is_visible("The saved study couldn’t be read.") == (damage is not none)
}

fn shown_in(tab: BrowserTab) -> Study {
  // A browser drops downloads that come too quickly.
  wait(1s)
  count = tab.downloads().size
  tab.click("Save to a file")
  json.try_decode<Study>(tab.downloads()[count].text()) else panic("that isn't a study")
}

fn kept_in(tab: BrowserTab) -> List<Study> {
  json.try_decode<List<Study>>(tab.stored(:local, "earlier") else "[]") else panic("it's damaged")
}

// Reads the toasts, and dismisses them.
fn take_messages(tab: BrowserTab) -> Text {
  messages = tab.texts(css(".toast")).join(" ")
  while tab.count(css(".toast")) > 0 { tab.click(css(".toast:first-of-type button")) }

  messages
}

// `seen` is the saved study that the tab showed last.
data Visitor { tab: BrowserTab, seen: Study = Example.grades.study() }

fn Visitor.try_change(self, change: Change, has_room: Bool, edit rng: random.Rng) {
  (shown, stored) = (shown_in(@tab), saved_or_first_study(@tab))
  change.make(@tab, picks: change.random_picks(edit rng, kept_in(@tab).size))
  (now_shown, now_stored, messages) =
    (shown_in(@tab), saved_or_first_study(@tab), take_messages(@tab))

  // Only a spray is sure to change something.
  if change != :arrow_and_enter and now_shown == shown and not messages.contains(refused) { return }
  expect now_shown != shown

  // A change is refused just when it would overwrite work that this tab hasn't shown.
  is_behind = stored != @seen
  expect messages.contains(refused) == is_behind
  if is_behind { expect now_stored == stored }
  if is_behind or has_room { expect now_shown == now_stored }

  // A study of one's own that's replaced is kept, or the page says that it wasn't.
  is_own = shown.grid.total(:everyone) > 0 and Example.all.all(it => it.study() != shown)
  if is_own and (is_behind or change.starts_over()) {
    expect kept_in(@tab).has(shown) or messages.contains("couldn’t be kept")
  }

  if has_room { expect not messages.contains("couldn’t be kept") }
  expect earlier_counts(@tab) == kept_in(@tab).map(study => study.grid.total(:everyone))
}

test "as storage fills and empties, each of two tabs' changes is saved or refused, and none is lost" {
  set_time_limit(3m)

  // Each of these saves once at most, and leaves no form open if it's refused.
  changes: List<Change> = [:arrow_and_enter, :example, :file, :clear, :undo]
  var rng = random.new(each(0..4)), has_room = true
  var visitors = [Visitor { tab: open_tab("/") }, Visitor { tab: open_tab("/") }]
  for _ in 0..24 {
    if rng.below(if has_room { 3 } else { 2 }) == 0 { has_room = not has_room }
    for visitor in visitors { visitor.tab.set_storage_full(not has_room) }

    change = changes[rng.below(changes.size)]
    visitors[rng.below(2)].try_change(change, has_room, edit rng)
    for edit visitor in visitors {
      if shown_in(visitor.tab) == saved_or_first_study(visitor.tab) {
        visitor.seen = saved_or_first_study(visitor.tab)
      }
    }
  }
}
