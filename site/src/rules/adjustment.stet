import ./band { Musician, Slot }
import ./gesture { Gesture }
import ./layout { Spot }
import ./plan { Angle, Spin }
import ./progress { Setup }
import ./vector { Vector }

// Where a slide or a drag has got to. It holds no copy of the rest of the setup, which another
// browser tab may change meanwhile.
pub type Adjustment =
  | spin(Spin)
  | mark(Musician, Angle)
  | drag(Gesture, Vector)
  | cushion(Slot, Spot)

pub fn Adjustment.applied(self, take setup: Setup) -> Setup {
  match self {
    :spin(spin) => setup.plan.spin = spin
    :mark(musician, angle) => setup.plan.set_mark(musician, angle)
    :drag(gesture, point) => setup.plan = gesture.applied(setup.plan, point)
    // Another tab may have taken that place since, and the cushion then stays where it was saved.
    :cushion(cushion, spot) => _ = setup.layout.place(cushion, spot)
  }

  setup
}
