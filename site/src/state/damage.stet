// Looks out for damage to the saved progress, to tell the player and to keep the damaged text.
import storage
import ../rules/rescue { Loss, Rescue }

pub const progress_key = "progress"

// What the player is being told of. It outlasts the save that mends the damage.
pub var losses: List<Loss> = []

// Damage that's been dismissed isn't reported again, until a reload.
var reported_text: Text? = none

// An inspection flies every winning plan again, so a text that's known to be sound is spared one.
var sound_text: Text? = none

live other_tabs = storage.watch(progress_key, on.outside_change: _ = inspect())

task inspect_on_opening { _ = inspect() }

// Returns whether there's a save that can be merged with another.
pub fn inspect() -> Bool {
  text = Storage.get(:local, progress_key) else return false
  if @sound_text == text { return true }
  found = Rescue.of(text)
  if found.response() == :merge { @sound_text = text }
  if found.losses.is_empty() { return found.response() == :merge }
  _ = Storage.set(:local, "{progress_key}.unread", text)
  if @reported_text != text { @losses = found.losses }
  @reported_text = text
  false
}

pub fn note_own_save() { @sound_text = Storage.get(:local, progress_key) }

pub fn dismiss() { @losses = [] }
