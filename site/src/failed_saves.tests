// A tab whose save failed has to behave like any other once there's room.
import test_tabs { BrowserTab, css, open_tab }
import ./page_helpers { dab, earlier_studies, not_kept, open_example, saved_study, trend_rows }

with test_tabs

const not_saved = "Your changes couldn't be saved on this device."
const refused = "Another tab had changed the study, so your last change wasn’t made."
const first_example = "Does studying hurt grades?"

fn people_in(tab: BrowserTab) -> Int {
  trend_rows(tab)[0].words().list()[1].to_int() else panic("that isn't a count")
}

fn listed_in(tab: BrowserTab) -> List<Int> {
  earlier_studies(tab).filter_map(entry => entry.words().list().reversed()[1].to_int())
}

// Both have the fine brush, and show 451 students.
fn two_tabs() -> (BrowserTab, BrowserTab) {
  tab = open_tab("/")
  tab.click("Fine")
  dab(tab, 0, 0)
  other = open_tab("/")
  other.click("Fine")
  (tab, other)
}

test "after a failed save and another tab's, a tab catches up, and keeps what it hadn't saved" {
  (tab, other) = two_tabs()
  tab.set_storage_full(true)
  dab(tab, 1, 0)
  tab.click(css("#notices button"))
  tab.set_storage_full(false)
  for _ in 0..2 { dab(other, 2, 0) }

  for _ in 0..4 { dab(tab, 3, 0) }

  expect tab.is_visible(refused) and (people_in(tab), people_in(other)) == (456, 456)
  tab.reload()
  expect people_in(tab) == 456 and listed_in(tab) == [452]
  expect saved_study(tab)?.grid.cells[2].size() == 2
}

test "after a study couldn't be kept, a tab goes on sharing the list" {
  (tab, other) = two_tabs()
  tab.set_storage_full(true)
  open_example(tab, first_example)
  expect tab.is_visible(not_kept)
  tab.click(css(".toast button"))
  tab.set_storage_full(false)

  // This saves the example, as a storage that's full to its last character would have done.
  for button in ["Undo", "Redo"] { tab.click(button) }

  expect not tab.is_visible(not_saved)

  for _ in 0..2 { dab(other, 0, 0) }

  open_example(other, first_example)
  for _ in 0..3 { dab(tab, 0, 0) }

  expect listed_in(tab) == [452]
  open_example(tab, first_example)
  expect not tab.is_visible(not_kept)
  for each in [tab, other] {
    expect listed_in(each) == [453, 452]
    each.reload()
    expect listed_in(each) == [453, 452]
  }
}
