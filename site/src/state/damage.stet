// What the player is being told of a damaged save.
import ../rules/rescue { Loss }

// This outlasts the save that mends the damage.
pub var losses: List<Loss> = []

// Damage that's been dismissed isn't reported again, until a reload.
var reported_text: Text? = none

pub fn report(damaged_text: Str, lost: [Loss]) {
  if @reported_text != damaged_text { @losses = lost }
  @reported_text = damaged_text
}

pub fn dismiss() { @losses = [] }
