// What a plan earns in a layout.
import ./balance
import ./layout { Layout, Stars }
import ./performance { Performance }
import ./plan { Plan }

// A plan that's refused earns none.
pub fn stars_earned(layout: Layout, plan: Plan) -> Stars {
  approved = balance.approve(plan) else return 0
  layout.stars(Performance(approved, layout.cushions()).trips)
}

// A layout, with a plan that earns three stars in it. Only `Win.of` can make one.
pub type Win { pub readonly layout: Layout, pub readonly plan: Plan }
  claim if stars_earned(@layout, @plan) returns stars { stars == 3 }

pub fn Win.of(layout: Layout, plan: Plan) -> Win? {
  claim (result is not none) == (stars_earned(layout, plan) == 3)
  claim if result is some(won) { won.layout == layout and won.plan == plan }

  if stars_earned(layout, plan) == 3 { Win { layout, plan } } else { none }
}

// Olga sets the seats, the order and the spin, and leaves the aiming to the player.
pub fn Win.advice_for(self, draft: Plan) -> Plan {
  claim result.marks == draft.marks

  // Whoever takes her advice is only ever six marks away from three stars.
  claim if stars_earned(@layout, Plan { ..result, marks: @plan.marks }) returns stars { stars == 3 }

  Plan { ..@plan, marks: draft.marks }
}
