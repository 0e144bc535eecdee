import json
import test_tabs { BrowserTab, css, open_blank_tab, open_tab }
import ./helpers { person, the_pair, uneven_step_study }
import ./page_helpers { dab, marks_of, open_file, trend_rows }

with test_tabs

table Saved | key: Str  | notice: Str {
  study     | "study"   | "The saved study couldn’t be read."
  earlier   | "earlier" | "The earlier studies couldn’t be read."
}

type Arrival = before_loading | heard | unheard

fn damaged_texts(good: Str) -> List<Text> {
  [
    "",
    good[..good.size - 9].text(),
    good.replace("[0,0,0,0]", "[26,0,0,0]"),
    good.replace(`"step":`, `"step":-`),
    "\u{FEFF} \"Größe\" 📈\r\n\t<b>\n",
  ]
}

fn notices(tab: BrowserTab) -> List<Text> { tab.texts(css(".unread p")) }

test "a saved study that's damaged gives way to the first example" {
  tab = open_tab("/")
  tab.click("Clear grid")
  saved = tab.stored(:local, "study") else panic("nothing was saved")
  tab.store(:local, "study", saved.replace("[0,0,0,0]", "[0,-1,0,0]"))
  tab.reload()
  expect trend_rows(tab)[0] == "Everyone 450 −2.8"
  dab(tab, 0, 0)
  expect marks_of(tab, "first") == 155
}

test "a saved study that can't be read is reported, and its text can be downloaded after painting" {
  damaged = json.encode(the_pair()).replace("[9,0,0,0]", "[26,0,0,0]")
  tab = open_blank_tab()
  tab.store(:local, "study", damaged)
  tab.visit("/")
  expect trend_rows(tab)[0] == "Everyone 450 −2.8"
  expect tab.is_visible("The saved study couldn’t be read.")

  dab(tab, 0, 0)
  expect marks_of(tab, "first") == 155 and tab.is_visible("The saved study couldn’t be read.")
  tab.click("Download its text")
  expect tab.downloads().map(file => file.body) == [damaged.bytes.list()]
}

test "any saved text that can't be read is offered unchanged, until its notice is dismissed" {
  set_time_limit(2m)
  (saved, arrival) = (each(Saved.all), each(Arrival.all))
  tab = open_tab("/")
  open_file(tab, the_pair())
  open_file(tab, uneven_step_study([person(11, 11)]))
  for i, text in damaged_texts(tab.stored(:local, saved.key) else panic("nothing was saved")) {
    expect notices(tab) == []
    tab.store(:local, saved.key, text, is_heard: arrival == :heard)
    if arrival == :before_loading { tab.reload() }
    if arrival != :unheard { expect notices(tab) == [saved.notice] }

    // This saves over both the study and the list.
    open_file(tab, uneven_step_study([person(i, 0)]))
    expect tab.stored(:local, saved.key) != text and notices(tab) == [saved.notice]
    tab.reload()
    expect notices(tab) == [saved.notice]
    tab.click("Download its text")
    expect tab.downloads()[i].body == text.bytes

    tab.click("Dismiss")
    expect notices(tab) == []
    tab.reload()
  }
}

test "a notice that's dismissed before any change stays away" {
  tab = open_tab("/")
  tab.store(:local, "study", "?")
  tab.click("Dismiss")
  tab.reload()
  expect notices(tab) == []
  tab.click("Clear grid")
  tab.reload()
  expect notices(tab) == []
}

test "with no room to save, the notice outlasts a change, and can still be dismissed" {
  tab = open_tab("/")
  tab.store(:local, "study", "?")
  tab.set_storage_full(true)
  tab.click("Clear grid")
  tab.click("Download its text")
  expect tab.downloads()[0].text() == "?"
  tab.click(css(".unread button", text: "Dismiss"))
  expect notices(tab) == []
}

test "after a dismissal couldn't be saved, and another tab's was, the next one lasts" {
  (tab, other) = (open_tab("/"), open_tab("/"))
  tab.store(:local, "study", "?")
  tab.set_storage_full(true)
  tab.click(css(".unread button", text: "Dismiss"))
  tab.set_storage_full(false)
  other.reload()
  other.click("Dismiss")

  tab.store(:local, "earlier", "!")
  tab.click(css(".unread button", text: "Dismiss"))
  tab.reload()
  expect notices(tab) == []
}
