// The act that's open in this window, and its setup as it's saved. The player changes that through
// draft.stet, for a slide or a drag, and through edits.stet for anything else.
import ./archive
import ./history
import ../rules/acts { Act }
import ../rules/band { Musician }
import ../rules/layout { Layout }
import ../rules/progress { Setup }

pub live bill = archive.saved.bill()

// Each window keeps to its own act.
pub var act = archive.saved.last_act

// The musician whose circle is drawn.
pub var chosen = Musician.fiddle

pub live settled = archive.saved.setup(@act)

// This waits for a drag to end, since the messages that follow it change the page's height.
pub live known_win = archive.saved.known_win(@act, @settled.layout)
pub live advice = @known_win.map(won => won.advice_for(@settled.plan))
pub live follows_advice = @advice == @settled.plan

// Call `theater.clear_stage` first, so that no show or draft is carried into the next act.
pub fn open(next: Act) {
  @act = next
  archive.change(it => it.last_act = next)
}

pub fn choose(musician: Musician) { @chosen = musician }

// Whether a step that changes the layout may be a touch-up, and if so, of which layout.
pub type TouchUp = counts_from(Layout) | ruled_out

// Saves a change to the open act, as one step to undo.
pub fn save_step(revised: Setup, touch_up: TouchUp) {
  if revised == @settled { return }
  (planned, before) = (@act, @settled)
  archive.change(it => {
    it.revise(planned, before, revised)
    if planned == :own and revised.layout != before.layout and touch_up is :counts_from(from) {
      it.touch_up(from, revised.layout)
    }
  })

  history.record(planned, before, revised)

  // The save may have brought another window's change to light.
  history.forget_stale(archive.saved)
}
