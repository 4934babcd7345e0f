import json { Json }
import ./band { Musician, band_size }
import ./lineup { Lineup }

pub const slowest_spin = 14
pub const fastest_spin = 28

// Turns a minute.
pub type Spin = Int where slowest_spin <= it <= fastest_spin

// Degrees clockwise from three o'clock. The pole turns clockwise too, so a seat is heading left at
// 90, straight up at 180 and right at 270.
pub type Angle = Int where 0 <= it < 360

// All that the player decides. It's a draft, which may well be more than the strongwoman can hold.
pub data Plan {
  // From the left end of the pole to the right.
  seating: Lineup,
  // From the first to let go to the last.
  order: Lineup,
  spin: Spin,
  // The release angles, in the order of `Musician.all`.
  marks: [Angle; band_size],
}

pub Plan is Json

pub fn Plan.mark(self, musician: Musician) -> Angle { @marks[Int(musician)] }

pub fn Plan.set_mark(edit self, musician: Musician, angle: Angle) { @marks[Int(musician)] = angle }

// Whether a musician is still on the pole once `gone` of the band have left it.
pub fn Plan.is_aboard(self, musician: Musician, gone: Int) -> Bool {
  @order.slot_of(musician) >= gone
}
