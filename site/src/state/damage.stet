// Looks out for damage to the saved progress, to tell the player and to keep the damaged text.
import storage
import ../rules/rescue { Loss, Rescue }

pub const progress_key = "progress"

// What the player is being told of. It outlasts the save that mends the damage.
pub var losses: List<Loss> = []

// Damage that's been dismissed isn't reported again, until a reload.
var reported_text: Text? = none

// An inspection flies every winning plan again, so what this tab has just saved is spared one.
var own_text: Text? = none

live other_tabs = storage.watch(progress_key, on.outside_change: inspect())

task inspect_on_opening { inspect() }

pub fn inspect() {
  text = Storage.get(:local, progress_key) else return
  if @own_text == text { return }
  found = Rescue.of(text).losses
  if found.is_empty() { return }
  _ = Storage.set(:local, "{progress_key}.unread", text)
  if @reported_text != text { @losses = found }
  @reported_text = text
}

pub fn note_own_save() { @own_text = Storage.get(:local, progress_key) }

pub fn dismiss() { @losses = [] }
