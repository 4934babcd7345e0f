import ./band { Musician }
import ./gesture { Gesture }
import ./plan { Angle, Plan, Spin }
import ./vector { Vector }

// Where a slide or a drag has got to. It holds no copy of the rest of the plan, which another
// browser tab may change meanwhile.
pub type Adjustment = spin(Spin) | mark(Musician, Angle) | drag(Gesture, Vector)

pub fn Adjustment.applied(self, take plan: Plan) -> Plan {
  match self {
    :spin(spin) => plan.spin = spin
    :mark(musician, angle) => plan.set_mark(musician, angle)
    :drag(gesture, point) => plan = gesture.applied(plan, point)
  }

  plan
}
