// Each act's steps to undo and redo, which only this window knows of.
import extra/undo
import ../rules/acts { Act }
import ../rules/progress { Progress, Setup }

// An act's steps, and the setup that they lead away from.
type History { steps: undo.History<Setup>, present: Setup }
  // No step is forgotten to make room for another, since no list can be longer than this.
  claim @steps.max_steps == 1 << 56

fn History.new(present: Setup) -> History {
  History { steps: undo.History.new(max_steps: 1 << 56), present }
}

fn History.advance(edit self, revised: Setup) { @steps.record(replace(edit @present, revised)) }

pub type Direction = back | forward

var histories = Map<Act, History>()

pub fn can_undo(act: Act) -> Bool { @histories.get(act) is some(kept) and kept.steps.can_undo() }

pub fn can_redo(act: Act) -> Bool { @histories.get(act) is some(kept) and kept.steps.can_redo() }

pub fn record(act: Act, before: Setup, revised: Setup) {
  @histories.get_or_insert(act, History(before)).advance(revised)
}

// Takes a step, if there is one. `save` is given the setup that the act is expected to have and the
// one to put in its place, and the step only counts if it returns true.
pub fn retrace(act: Act, direction: Direction, save: fn(Setup, Setup) -> Bool) {
  var moved = copy (@histories.get(act) else return)
  expected = copy moved.present
  has_step = match direction {
    :back => moved.steps.undo(edit moved.present)
    :forward => moved.steps.redo(edit moved.present)
  }

  if has_step and save(expected, moved.present) { @histories[act] = moved }
}

// Once a link or another window has changed an act's setup, its Undo here would erase that work.
pub fn forget_stale(newest: Progress) {
  @histories.retain((act, kept) => kept.present == newest.setup(act))
}
