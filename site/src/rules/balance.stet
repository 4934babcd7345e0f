// The strongwoman's balance limit, and the check that a plan has to pass before it's performed.
import ./band { band_size, seat_decimeters }
import ./plan { Plan, Spin }

// The most lean that she can hold, in kilogram meters. A faster start leaves her less to spare.
pub fn limit(spin: Spin) -> Int { 720 - 20 * spin }

// How lopsided the pole is once `gone` musicians have left, in kilogram meters. It's negative if
// the end that started on the left is the heavier.
pub fn lean(plan: Plan, gone: Int) -> Int {
  require 0 <= gone <= band_size
  claim 10 * result == range_list(0, band_size).sum(seat => pull(plan, seat, gone))
  claim -1800 <= result <= 1800
  claim if gone == band_size { result == 0 }

  var total = 0
  for seat, musician in plan.seating.musicians {
    if plan.is_aboard(musician, gone) { total += musician.kilograms * seat_decimeters[seat] / 10 }
  }

  total
}

// A seat pulls with its rider's weight times its distance, until that rider has left.
spec fn pull(plan: Plan, seat: Int, gone: Int) -> Int {
  rider = plan.seating.musicians.get(seat) else return 0
  if plan.order.musicians[..gone].has(rider) { 0 } else { rider.kilograms * seat_decimeters[seat] }
}

// The first moment at which a plan is too much for her.
pub data Refusal { gone: Int, lean: Int, limit: Int }

// A plan that she can hold from the lift to the last departure. Only `approve` can make one.
pub type Approved { pub readonly plan: Plan }
  claim holds_until(@plan, band_size)

spec fn holds_until(plan: Plan, end: Int) -> Bool {
  every gone in 0..end { -limit(plan.spin) <= lean(plan, gone) <= limit(plan.spin) }
}

pub fn find_refusal(plan: Plan) -> Refusal? {
  claim (result is none) == holds_until(plan, band_size)
  claim if result is some(refusal) {
    0 <= refusal.gone < band_size
      and holds_until(plan, refusal.gone)
      and refusal.lean == lean(plan, refusal.gone)
      and refusal.limit == limit(plan.spin)
      and refusal.lean.abs() > refusal.limit
  }

  for gone in 0..band_size {
    strain = Refusal { gone, lean: lean(plan, gone), limit: limit(plan.spin) }
    if strain.lean.abs() > strain.limit { return strain }
  }

  none
}

pub fn approve(plan: Plan) -> Approved? {
  claim (result is none) == (find_refusal(plan) is not none)
  claim if result is some(approved) { identical(approved.plan, plan) }

  if find_refusal(plan) is not none { return none }
  Approved { plan }
}
