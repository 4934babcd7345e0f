// The saved progress, which every window shares.
//
// A browser has no lock on its storage, so a window can save over a change that it has yet to hear
// of. Both windows then hear of the other's save, and each puts back whatever was lost.
import browser
import json
import storage
import ./damage { progress_key }
import ../rules/merging
import ../rules/progress { Progress }
import ../rules/rescue { Rescue }

// `on.outside_change` runs once another window's work has been taken in.
pub helper shared_progress(on.outside_change) {
  live slot = storage.slot(
    progress_key,
    Progress {},
    from_text: sound_parts,
    on.outside_change: take_in_save(),
  )

  // The slot forgets what another window has saved over, so this is kept beside it.
  pub var value = @slot.value

  // What's in the storage, if this window put it there.
  var own_text: Text? = none

  task listen {
    window.on_storage(event => if event.key == progress_key and event.new_value is some(text) {
      take_in_erased(text)
    })

    await until false
  }

  pub fn read_again() { @slot.read_again() }

  pub fn change<R: Owned>(make_change: pure fn(edit Progress) -> R) -> R {
    // A save writes over any damage, so that's looked for first.
    _ = damage.inspect()
    read_again()
    (before, now) = (@value, Clock.now())
    outcome = @slot.change(it => {
      outcome = make_change(edit it)
      merging.date_changes(edit it, before, now)
      outcome
    })

    note_save()
    outcome
  }

  // A save that's damaged, cleared or an older page's is taken as it stands.
  fn take_in_save() {
    known = replace(edit @value, @slot.value)
    if damage.inspect() { put_back(known) }
    on.outside_change()
  }

  // Word of a save can come after this window has written over it, and its own window has closed.
  fn take_in_erased(text: Str) {
    if @own_text is none or @own_text != Storage.get(:local, progress_key) { return }
    erased = Rescue.of(text)
    if erased.response() == :merge { put_back(erased.progress) }
    on.outside_change()
  }

  fn put_back(other: Progress) {
    merging.merge(edit @value, other)
    if @value == @slot.value { return }
    @slot.set(@value)
    note_save()
  }

  fn note_save() {
    @value = @slot.value
    if @slot.has_failed { return }
    @own_text = Storage.get(:local, progress_key)
    damage.note_own_save()
  }
}

// Only a rescue tries the winning plans. Reading a sound save as a whole lets stet check that a
// change to Progress still opens old ones.
fn sound_parts(text: Str) -> Progress? {
  rescued = Rescue.of(text)
  if not rescued.losses.is_empty() { return rescued.progress }
  json.try_decode<Progress>(text) else rescued.progress
}
