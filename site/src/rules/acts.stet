// The five acts on the bill.
import json { Json }
import ./band { Musician, Slot, band_size }
import ./lineup { Lineup }
import ./plan { Plan }
import ./trip { Trip }
import ./vector { Vector }

// `chalk` is the share of each fall to the floor that's sketched while the player plans.
pub table Act | title: Str     | chalk: F64 | soloist: Musician | solo_cushion: Slot {
  rehearsal   | "Rehearsal"    | 1.0        | :piccolo          | 0
  staircase   | "Staircase"    | 0.8        | :trumpet          | 5
  royal_boxes | "Royal Boxes"  | 0.7        | :accordion        | 0
  organ_pipes | "Organ Pipes"  | 0.6        | :drum             | 5
  finale      | "Grand Finale" | 0.5        | :tuba             | 4
}

pub Act is Json

pub fn cushion_letter(cushion: Int) -> Str { ["A", "B", "C", "D", "E", "F"][cushion] }

pub fn Act.cushions(self) -> List<Vector> {
  claim result.size == band_size

  tops = match self {
    :rehearsal => [(-7.5, 2.4), (-5.0, 1.7), (-2.5, 1.0), (2.5, 1.0), (5.0, 1.7), (7.5, 2.4)]
    :staircase => [(-2.0, 1.0), (1.0, 1.4), (4.0, 2.0), (6.4, 3.2), (8.7, 4.4), (11.0, 5.6)]
    :royal_boxes => [(-10.5, 6.5), (-7.5, 3.0), (-4.0, 1.0), (4.0, 1.0), (7.5, 3.0), (10.5, 6.5)]
    :organ_pipes => [(-11.0, 2.5), (-8.6, 6.0), (-5.6, 1.2), (4.6, 1.2), (7.6, 5.0), (10.6, 7.5)]
    :finale => [(-10.8, 7.0), (-8.2, 4.0), (-5.4, 1.2), (5.4, 1.2), (8.0, 8.5), (10.8, 4.0)]
  }

  tops.map(((x, y)) => Vector(x, y))
}

pub fn Act.next(self) -> Act? { Act.all.get(Int(self) + 1) }

pub type Stars = Int where 0 <= it <= 3

// One star is for seating four, two for all six, and three if the soloist also has the gold
// cushion.
pub fn Act.stars(self, trips: [Trip]) -> Stars {
  proved require trips.size == band_size
  spec is_full = every trip in trips { trip.outcome is :seated(_) }
  claim (result >= 1) == (trips.count(trip => trip.outcome is :seated(_)) >= 4)
  claim (result >= 2) == is_full
  claim (result == 3)
    == (is_full and any trip in trips {
      trip.musician == @soloist and trip.outcome == :seated(@solo_cushion)
    })

  seated = trips.count(trip => trip.is_seated())
  has_solo = trips.any(trip => trip.musician == @soloist and trip.outcome == :seated(@solo_cushion))
  if seated < 4 { return 0 }
  if seated < band_size { return 1 }
  if has_solo { 3 } else { 2 }
}

// Every act starts from this plan, which is balanced but badly aimed.
pub const opening_plan = Plan {
  seating: whole_band([:piccolo, :trumpet, :tuba, :drum, :accordion, :fiddle]),
  order: whole_band([:fiddle, :piccolo, :accordion, :trumpet, :drum, :tuba]),
  spin: 20,
  marks: [135, 225, 120, 262, 235, 275],
}

// The strongwoman's advice, which earns three stars. She tells all of it but the marks.
pub fn Act.solution(self) -> Plan {
  match self {
    :rehearsal => Plan {
      seating: whole_band([:piccolo, :accordion, :tuba, :trumpet, :drum, :fiddle]),
      order: whole_band([:accordion, :trumpet, :drum, :tuba, :piccolo, :fiddle]),
      spin: 14,
      marks: [138, 267, 123, 132, 271, 264],
    }
    :staircase => Plan {
      seating: whole_band([:drum, :accordion, :fiddle, :tuba, :piccolo, :trumpet]),
      order: whole_band([:piccolo, :accordion, :tuba, :drum, :trumpet, :fiddle]),
      spin: 22,
      marks: [285, 193, 243, 221, 282, 174],
    }
    :royal_boxes => Plan {
      seating: whole_band([:trumpet, :piccolo, :tuba, :fiddle, :drum, :accordion]),
      order: whole_band([:drum, :tuba, :piccolo, :accordion, :fiddle, :trumpet]),
      spin: 24,
      marks: [119, 75, 265, 145, 263, 266],
    }
    :organ_pipes => Plan {
      seating: whole_band([:tuba, :piccolo, :fiddle, :accordion, :trumpet, :drum]),
      order: whole_band([:trumpet, :fiddle, :accordion, :tuba, :drum, :piccolo]),
      spin: 24,
      marks: [127, 274, 258, 124, 258, 143],
    }
    :finale => Plan {
      seating: whole_band([:tuba, :fiddle, :trumpet, :accordion, :piccolo, :drum]),
      order: whole_band([:piccolo, :tuba, :drum, :fiddle, :trumpet, :accordion]),
      spin: 25,
      marks: [135, 264, 90, 222, 145, 244],
    }
  }
}

fn whole_band(musicians: [Musician]) -> Lineup {
  Lineup.of(musicians) else panic("that isn't the whole band")
}
