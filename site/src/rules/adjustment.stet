import ./band { Musician, Slot }
import ./layout { Layout, Misplacement, Spot }
import ./plan { Angle, Plan, Spin }
import ./progress { Setup }
import ./routine
import ./vector { Vector }

// Where a slide or a drag has got to. It holds no copy of the rest of the setup, which another
// window may change meanwhile.
pub type Adjustment =
  | spin(Spin)
  | mark(Musician, Angle)
  | sweep(Musician, from: Vector, to: Vector)
  | seat(Musician, Slot)
  | place(Slot, Spot)

pub fn Adjustment.applied(self, take setup: Setup) -> Setup {
  match self {
    :spin(spin) => setup.plan.spin = spin
    :mark(musician, angle) => setup.plan.set_mark(musician, angle)
    :sweep(musician, from, to) => sweep_mark(edit setup.plan, musician, from, to)
    :seat(musician, seat) => setup.plan.seating.move(setup.plan.seating.slot_of(musician), seat)
    // Another window may have taken that place since, and the cushion then stays where it was
    // saved.
    :place(cushion, spot) => _ = setup.layout.place(cushion, spot)
  }

  setup
}

// Only a cushion can be taken where it may not go.
pub fn Adjustment.misplacement(self, layout: Layout) -> Misplacement? {
  :place(cushion, spot) = self else return none
  var tried = copy layout
  tried.place(cushion, spot)
}

// Turns a mark as far round its circle as the pointer has gone.
fn sweep_mark(edit plan: Plan, musician: Musician, from: Vector, to: Vector) {
  center = routine.departure_of(plan, musician).pole().center
  swept = to.minus(center).degrees() - from.minus(center).degrees()
  angle = plan.mark(musician) + swept.round().to_int_clamped(-360, 360)
  plan.set_mark(musician, angle.floor_mod(360))
}
