// The save, which every window shares. Nothing else reads it, writes it or listens for it.
// rules/rescue.stet lists its forms, and what's done with each when it arrives.
//
// A browser has no lock on its storage, so a window can save over a change that it has yet to hear
// of. Both windows then hear of the other's save, and each puts back whatever was lost.
import browser
import json
import storage
import ./damage
import ./history
import ../rules/merging
import ../rules/progress { Progress }
import ../rules/rescue { Rescue }

const save_key = "progress"
const damaged_key = "progress.unread"

// Word of another window's save comes in three ways, and each tells what the others don't. The slot
// tells of new progress, but only if it differs from what this window has.
live slot =
  storage.slot(save_key, Progress {}, from_text: sound_parts, on.outside_change: take_in_save())

// This tells of any new text, which may be damaged though its sound parts are no news. It also runs
// when the Back button brings the page back.
live watcher = storage.watch(save_key, on.outside_change: check_stored_text())

task check_on_opening { check_stored_text() }

// Only the browser's own event still has the text of a save that this window has written over.
task listen_for_erased {
  window.on_storage(event => if event.key == save_key and event.new_value is some(text) {
    take_in_erased(text)
  })

  await until false
}

// The slot forgets what another window has saved over, so this is kept beside it.
pub var saved = @slot.value

// The stored text as it was last seen, if it could be merged, and whether this window wrote it.
data Mergeable { text: Text, is_ours: Bool }

var mergeable: Mergeable? = none

// Takes in any save that this window has yet to hear of.
pub fn read_again() { @slot.read_again() }

pub fn change<R: Owned>(make_change: pure fn(edit Progress) -> R) -> R {
  // A save writes over any damage, so that's looked for first.
  check_stored_text()
  read_again()
  (before, now) = (@saved, Clock.now())
  outcome = @slot.change(it => {
    outcome = make_change(edit it)
    merging.date_changes(edit it, before, now)
    outcome
  })

  note_own_save()
  outcome
}

// By now the slot has taken the save, or its sound parts, as it stands.
fn take_in_save() {
  known = replace(edit @saved, @slot.value)
  check_stored_text()
  if @mergeable is not none { put_back(known) }
  history.forget_stale(@saved)
}

// Word of a save can come after this window has written over it, and its own window has closed.
fn take_in_erased(text: Str) {
  some(last) = @mergeable else return
  if not last.is_ours or last.text != Storage.get(:local, save_key) { return }
  erased = Rescue.of(text)
  if erased.response() == :merge { put_back(erased.progress) }
  history.forget_stale(@saved)
}

fn put_back(other: Progress) {
  merging.merge(edit @saved, other)
  if @saved == @slot.value { return }
  @slot.set(@saved)
  note_own_save()
}

fn note_own_save() {
  @saved = @slot.value
  if @slot.has_failed { return }
  @mergeable = Storage.get(:local, save_key).map(text => Mergeable { text, is_ours: true })
}

// Notes whether the stored text can be merged, and reports any damage. A save that's been cleared
// is taken as it stands.
fn check_stored_text() {
  stored = Storage.get(:local, save_key)

  // A rescue flies every winning plan again, so a text that's known to be sound is spared one.
  if stored == @mergeable?.text { return }
  @mergeable = none
  text = stored else return
  found = Rescue.of(text)
  match found.response() {
    :merge => @mergeable = Mergeable { text, is_ours: false }
    :take_as_it_stands => {}
    :report_damage => {
      _ = Storage.set(:local, damaged_key, text)
      damage.report(text, found.losses)
    }
  }
}

// Only a rescue tries the winning plans. Reading a sound save as a whole lets stet check that a
// change to Progress still opens old ones.
fn sound_parts(text: Str) -> Progress? {
  rescued = Rescue.of(text)
  if not rescued.losses.is_empty() { return rescued.progress }
  json.try_decode<Progress>(text) else rescued.progress
}
