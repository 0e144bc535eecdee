// Says that something saved couldn't be read, and offers its text.
import browser
import json { Json }
import ./earlier_list
import ./saving
import ./shared_slot { shared_slot }

// The texts themselves are remembered, so that the next one to go wrong gets a notice of its own.
data Dismissed { texts: List<Text> = [] }
Dismissed is Json

live dismissed = shared_slot("dismissed", Dismissed {})

// A slot leaves a text that it can't read under its key until the next save. That moves it to
// "KEY.unread", or if that's taken to "KEY.unread.2", and so on.
fn unread_texts(key: Str, is_unreadable: Bool) -> List<Text> {
  Storage.keys(:local)
    .filter(each => each.starts_with("{key}.unread") or (is_unreadable and each == key))
    .filter_map(each => Storage.get(:local, each))
}

pub view UnreadNotices() {
  <Notices slot={saving.storage_key} is_unreadable={saving.is_unreadable}>
    "The saved study couldn’t be read."
  </Notices>
  <Notices slot={earlier_list.storage_key} is_unreadable={earlier_list.is_unreadable}>
    "The earlier studies couldn’t be read."
  </Notices>
}

view Notices(slot: Str, is_unreadable: Bool, children: view()) {
  var texts = Set<Text>()

  // A tab that slept only comes across the text as it saves a change.
  task look {
    restart on is_unreadable, saving.finished

    for text in unread_texts(slot, is_unreadable) { @texts.add(text) }
  }

  for text in @texts {
    if @dismissed.value.texts.has(text) { continue }
    <div class="unread" role="alert">
      <p>children()</p>
      <button on.click={Files.download(File([text], "who-got-counted-unread.txt"))}>
        "Download its text"
      </button>
      <button class="ghost" on.click={@dismissed.change(it => it.texts.push(copy text))}>
        "Dismiss"
      </button>
    </div>
  }
}
