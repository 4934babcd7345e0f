import json { Json }
import ./band { Musician, Slot, band_size }

// The whole band in some order. Nobody is ever left out, and nobody is there twice.
pub type Lineup { pub readonly musicians: List<Musician> }
  claim @musicians.size == band_size
  // This goes over a list, and not over the type, so that it can be tested as a saved plan is read.
  claim every musician in Musician.all { @musicians.count(other => other == musician) == 1 }

pub Lineup is Json

// Returns none unless the list has each musician just once.
pub fn Lineup.of(musicians: [Musician]) -> Lineup? {
  if musicians.size != band_size { return none }
  if Musician.all.any(musician => musicians.count(other => other == musician) != 1) { return none }
  Lineup { musicians }
}

pub fn Lineup.slot_of(self, musician: Musician) -> Slot {
  claim @musicians[result] == musician

  @musicians.find(musician) else panic("a lineup has every musician")
}

pub proof fn Lineup.has_one_slot_each(self, slot: Slot) {
  claim @slot_of(@musicians[slot]) == slot

  musician = @musicians[slot]
  prove @musicians.count(other => other == musician) == 1
}

pub fn Lineup.swap(edit self, a: Slot, b: Slot) {
  claim @musicians[a] == old @musicians[b] and @musicians[b] == old @musicians[a]
  claim every slot in 0..band_size {
    slot == a or slot == b or @musicians[slot] == old @musicians[slot]
  }

  @musicians.swap(a, b)
}

// Moves one musician, while those in between each shuffle along by one.
pub fn Lineup.move(edit self, from: Slot, to: Slot) {
  for slot in from..to { @swap(slot, slot + 1) }
  for slot in reverse to..from { @swap(slot, slot + 1) }
}
