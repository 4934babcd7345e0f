// The keyboard's shortcuts.
import widgets/shortcuts { Command }
import ./draft
import ./edits
import ./theater

pub type Action = start | cancel | undo | redo

pub const all = [
  Command { id: Action.start, label: "Start the act", keys: "s" },
  Command { id: Action.cancel, label: "Go back to the plan, or cancel a drag", keys: "escape" },
  Command { id: Action.undo, label: "Undo", keys: "mod+z" },
  Command { id: Action.redo, label: "Redo", keys: "mod+shift+z" },
]

// The plan can't be changed while it's being performed.
pub live available = all.filter(command => command.id == :cancel or not theater.is_on)

pub fn run(chosen: Action) {
  match chosen {
    :start => theater.start()
    :cancel => if theater.is_on { theater.leave() } else { draft.cancel() }
    :undo => edits.undo()
    :redo => edits.redo()
  }
}
