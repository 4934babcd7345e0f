// Why a cushion last didn't go where it was put. That stays over the stage until the next change.
import ../rules/band { Slot }
import ../rules/layout { Misplacement }
import ../rules/words

pub data Caption { cushion: Slot, text: Text }

pub var caption: Caption? = none

pub fn report(found: Misplacement) {
  @caption = Caption { cushion: found.cushion, text: words.misplacement(found) }
}

pub fn report_unreadable(cushion: Slot, field: Str) {
  @caption = Caption { cushion, text: words.unreadable(field) }
}

pub fn dismiss() { @caption = none }
