// Saves a study to a file, and opens one again.
import browser
import json
import widgets/toasts
import ./editor
import ./saving
import ./study { Study }

// A study's file is under 10 KB, so anything far larger needn't be read.
const largest_file = 1_000_000

pub fn save() {
  Files.download(
    File([json.encode(saving.finished)], "who-got-counted.json", type: "application/json")
  )
}

pub action open(file: File) {
  restart if running

  text = if Files.size(file) <= largest_file { await Files.read_text(file) } else { none }
  match json.try_decode<Study>(text else "") {
    some(study) => editor.open_study(study)
    none => toasts.show("That file isn’t a study that was saved from this page.", kind: :error)
  }
}
