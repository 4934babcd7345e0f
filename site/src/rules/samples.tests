// Plans and layouts that several files' tests share.
import random
import ./acts { Act }
import ./balance { Approved }
import ./band { Musician, Slot }
import ./layout { Layout, Spot }
import ./lineup { Lineup }
import ./plan { Angle, Plan, Spin }
import ./show { Show }
import ./vector { Vector }

pub fn lineup_of(musicians: [Musician]) -> Lineup {
  Lineup.of(musicians) else panic("that isn't the whole band")
}

// From left to right, the seats pull with -140, -150, -180, 135, 175 and 175 kilogram meters.
pub fn steady_plan() -> Plan {
  Plan {
    seating: lineup_of([:piccolo, :trumpet, :tuba, :drum, :accordion, :fiddle]),
    order: lineup_of([:fiddle, :piccolo, :accordion, :trumpet, :drum, :tuba]),
    spin: 20,
    marks: [270; 6],
  }
}

pub fn solution_to(act: Act) -> Plan { act.solution() else panic("that act isn't fixed") }

pub fn approved(plan: Plan) -> Approved { balance.approve(plan) else panic("Olga refuses it") }

pub fn rehearsal_show(plan: Plan) -> Show {
  Show(:rehearsal, Act.rehearsal.first_layout(), approved(plan))
}

// With the opening seats, order and spin, these earn three stars in Rehearsal.
pub const winning_marks: [Angle; 6] = [103, 86, 221, 264, 67, 224]

// These seat all six there, but not Pip on the gold cushion.
pub const two_star_marks: [Angle; 6] = [340, 307, 136, 81, 345, 70]

// Vera peaks 18.5 m up, about 6.75 seconds in.
pub fn high_plan() -> Plan {
  Plan {
    seating: lineup_of([:trumpet, :tuba, :accordion, :piccolo, :drum, :fiddle]),
    order: lineup_of([:tuba, :drum, :piccolo, :trumpet, :fiddle, :accordion]),
    spin: 28,
    marks: [95, 190, 90, 255, 90, 90],
  }
}

// What a test generates in order to get any plan at all, since few random lists are lineups.
pub data Shuffle { seats: [Slot; 6], turns: [Slot; 6], spin: Spin, marks: [Angle; 6] }

pub fn Shuffle.plan(self) -> Plan {
  var shuffled = Plan { ..steady_plan(), spin: @spin, marks: @marks }
  for slot in 0..6 {
    shuffled.seating.swap(slot, @seats[slot])
    shuffled.order.swap(slot, @turns[slot])
  }

  shuffled
}

// Most shuffles are refused. This keeps the spin and the marks, and goes on swapping seats and
// turns until she accepts them.
pub fn Shuffle.accepted(self) -> Approved {
  var shuffled = @plan(), rng = random.new(1)
  for _ in 0..100_000 {
    if balance.approve(shuffled) is some(allowed) { return allowed }
    shuffled.seating.swap(rng.below(6), rng.below(6))
    shuffled.order.swap(rng.below(6), rng.below(6))
  }

  panic("she refuses everything at {@spin} rpm")
}

pub const low_cushions = [
  Vector(-9.0, 1.0), Vector(-6.0, 1.0), Vector(-3.0, 1.0),
  Vector(3.0, 1.0), Vector(6.0, 1.0), Vector(10.5, 1.0),
]

pub type Across = Int where -110 <= it <= 110
pub type Height = Int where 10 <= it <= 85
pub type Tenths = Int where 5 <= it <= 10

// What a test generates in order to get a layout. Each cushion tries a few places in turn.
pub data Scatter {
  tries: [(Across, Height); 18],
  soloist: Musician,
  gold_cushion: Slot,
  chalk_tenths: Tenths,
}

pub fn Scatter.layout(self) -> Layout {
  var scattered = Act.rehearsal.first_layout()
  for i, (x, y) in @tries { _ = scattered.place(i % 6, Spot(x, y)) }
  scattered.soloist = @soloist
  scattered.gold_cushion = @gold_cushion
  scattered.chalk = 10 * @chalk_tenths
  scattered
}

pub fn Scatter.layout_for(self, act: Act) -> Layout {
  if act.is_fixed { act.first_layout() } else { @layout() }
}

// Rehearsal's, with A at (-9.8, 2.4) and B at (-6.7, 1.7). The opening plan earns one star here.
pub fn wide_layout() -> Layout {
  moved(moved(Act.rehearsal.first_layout(), 0, Spot(-98, 24)), 1, Spot(-67, 17))
}

// This wins the wide layout. It's the opening plan, with Ada at 67 degrees and Bruno at 345.
pub fn wide_plan() -> Plan {
  Plan { ..steady_plan(), marks: [135, 225, 120, 67, 235, 345] }
}

// So does this, with Bruno at 344.
pub fn second_wide_plan() -> Plan {
  Plan { ..steady_plan(), marks: [135, 225, 120, 67, 235, 344] }
}

pub fn moved(take layout: Layout, cushion: Slot, spot: Spot) -> Layout {
  if layout.place(cushion, spot) is not none { panic("it can't stand there") }
  layout
}
