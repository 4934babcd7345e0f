// What a plan earns in a layout.
import ./balance
import ./layout { Layout, Stars }
import ./performance { Performance }
import ./plan { Plan }

// A plan that's refused earns none.
pub fn stars_earned(layout: Layout, plan: Plan) -> Stars {
  approved = balance.approve(plan) else return 0
  layout.stars(Performance(approved, layout.cushions()).trips)
}

// A layout, with a plan that earns three stars in it. Only `Win.of` can make one.
pub type Win { pub readonly layout: Layout, pub readonly plan: Plan }
  claim if stars_earned(@layout, @plan) returns stars { stars == 3 }

pub fn Win.of(layout: Layout, plan: Plan) -> Win? {
  claim (result is not none) == (stars_earned(layout, plan) == 3)
  claim if result is some(won) { won.layout == layout and won.plan == plan }

  if stars_earned(layout, plan) == 3 { Win { layout, plan } } else { none }
}
