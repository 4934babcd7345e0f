// The acts on the bill.
import json { Json }
import ./band { Musician }
import ./layout { Layout, Spot }
import ./lineup { Lineup }
import ./plan { Plan }

// An act that's fixed always has its first layout.
pub table Act | title: Str     | is_fixed: Bool {
  rehearsal   | "Rehearsal"    | true
  staircase   | "Staircase"    | true
  royal_boxes | "Royal Boxes"  | true
  organ_pipes | "Organ Pipes"  | true
  finale      | "Grand Finale" | true
  own         | "Own Act"      | false
  guest       | "Guest Act"    | false
}

pub Act is Json

pub const fixed_acts = Act.all.filter(act => act.is_fixed)

// Guest Act's is never seen, since it isn't on the bill until a link has given it another.
pub fn Act.first_layout(self) -> Layout {
  allowed = match self {
    :rehearsal | :own | :guest => Layout.of(
      [Spot(-75, 24), Spot(-50, 17), Spot(-25, 10), Spot(25, 10), Spot(50, 17), Spot(75, 24)],
      soloist: :piccolo,
      gold_cushion: 0,
      chalk: 100,
    )
    :staircase => Layout.of(
      [Spot(-20, 10), Spot(10, 14), Spot(40, 20), Spot(64, 32), Spot(87, 44), Spot(110, 56)],
      soloist: :trumpet,
      gold_cushion: 5,
      chalk: 80,
    )
    :royal_boxes => Layout.of(
      [Spot(-105, 65), Spot(-75, 30), Spot(-40, 10), Spot(40, 10), Spot(75, 30), Spot(105, 65)],
      soloist: :accordion,
      gold_cushion: 0,
      chalk: 70,
    )
    :organ_pipes => Layout.of(
      [Spot(-110, 25), Spot(-86, 60), Spot(-56, 12), Spot(46, 12), Spot(76, 50), Spot(106, 75)],
      soloist: :drum,
      gold_cushion: 5,
      chalk: 60,
    )
    :finale => Layout.of(
      [Spot(-108, 70), Spot(-82, 40), Spot(-54, 12), Spot(54, 12), Spot(80, 85), Spot(108, 40)],
      soloist: :tuba,
      gold_cushion: 4,
      chalk: 50,
    )
  }

  allowed else panic("a cushion is where none may stand")
}

// Every act starts from this plan, which is balanced but badly aimed.
pub const opening_plan = Plan {
  seating: whole_band([:piccolo, :trumpet, :tuba, :drum, :accordion, :fiddle]),
  order: whole_band([:fiddle, :piccolo, :accordion, :trumpet, :drum, :tuba]),
  spin: 20,
  marks: [135, 225, 120, 262, 235, 275],
}

// The strongwoman's advice for a fixed act, which earns three stars. She tells all but the marks.
pub fn Act.solution(self) -> Plan? {
  match self {
    :rehearsal => Plan {
      seating: whole_band([:piccolo, :accordion, :tuba, :trumpet, :drum, :fiddle]),
      order: whole_band([:accordion, :trumpet, :drum, :tuba, :piccolo, :fiddle]),
      spin: 14,
      marks: [138, 267, 123, 132, 271, 264],
    }
    :staircase => Plan {
      seating: whole_band([:drum, :accordion, :fiddle, :tuba, :piccolo, :trumpet]),
      order: whole_band([:piccolo, :accordion, :tuba, :drum, :trumpet, :fiddle]),
      spin: 22,
      marks: [285, 193, 243, 221, 282, 174],
    }
    :royal_boxes => Plan {
      seating: whole_band([:trumpet, :piccolo, :tuba, :fiddle, :drum, :accordion]),
      order: whole_band([:drum, :tuba, :piccolo, :accordion, :fiddle, :trumpet]),
      spin: 24,
      marks: [119, 75, 265, 145, 263, 266],
    }
    :organ_pipes => Plan {
      seating: whole_band([:tuba, :piccolo, :fiddle, :accordion, :trumpet, :drum]),
      order: whole_band([:trumpet, :fiddle, :accordion, :tuba, :drum, :piccolo]),
      spin: 24,
      marks: [127, 274, 258, 124, 258, 143],
    }
    :finale => Plan {
      seating: whole_band([:tuba, :fiddle, :trumpet, :accordion, :piccolo, :drum]),
      order: whole_band([:piccolo, :tuba, :drum, :fiddle, :trumpet, :accordion]),
      spin: 25,
      marks: [135, 264, 90, 222, 145, 244],
    }
    :own | :guest => none
  }
}

fn whole_band(musicians: [Musician]) -> Lineup {
  Lineup.of(musicians) else panic("that isn't the whole band")
}
