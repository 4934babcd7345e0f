// The best result in each layout, for an act whose layout can change.
import json { Json }
import ./layout { Layout, Stars }
import ./plan { Plan }
import ./win { stars_earned }

pub type FewerStars = Int where 1 <= it <= 2

// Three stars are only ever kept as the plan that earned them.
pub type Best = stars(FewerStars) | won(Plan)

pub Best is Json

pub type Scorebook { bests: Map<Layout, Best> }

pub Scorebook is Json

pub fn Scorebook.new() -> Scorebook { Scorebook { bests: Map() } }

pub fn Scorebook.stars(self, layout: Layout) -> Stars {
  match @bests.get(layout) {
    none => 0
    some(:stars(count)) => count
    some(:won(_)) => 3
  }
}

pub fn Scorebook.winning_plan(self, layout: Layout) -> Plan? {
  claim (result is not none) == (@stars(layout) == 3)

  if @bests.get(layout) is some(:won(plan)) { plan } else { none }
}

// Notes that a plan was performed. It works out the stars itself, so they can't be another
// layout's.
pub fn Scorebook.record(edit self, layout: Layout, plan: Plan) {
  claim @stars(layout) == max(stars_earned(layout, plan), old @stars(layout))
  claim every other: Layout {
    other == layout or identical(@bests.get(other), (old @bests).get(other))
  }

  claim if stars_earned(layout, plan) == 3 {
    @winning_plan(layout) == plan
  } else {
    @winning_plan(layout) == old @winning_plan(layout)
  }

  earned = stars_earned(layout, plan)
  if earned == 3 {
    @bests[layout] = :won(plan)
  } else if earned > @stars(layout) {
    @bests[layout] = :stars(earned)
  }
}

// Carries three stars over a touch-up, with their plan. Even a small move can take a cushion out
// from under its musician, so the plan is flown again, and nothing is carried unless it still wins.
pub fn Scorebook.touch_up(edit self, from: Layout, to: Layout) {
  claim if to.is_touch_up_of(from)
      and old @stars(to) < 3
      and old @winning_plan(from) is some(plan)
      and stars_earned(to, plan) == 3 {
    @winning_plan(to) == plan
  } else {
    identical(self, old self)
  }

  claim every other: Layout {
    other == to or identical(@bests.get(other), (old @bests).get(other))
  }

  if not to.is_touch_up_of(from) or @stars(to) == 3 { return }
  winning = @winning_plan(from) else return
  if stars_earned(to, winning) == 3 { @bests[to] = :won(winning) }
}

// The layouts whose winning plan has been replaced by another.
pub fn Scorebook.won_again_since(self, before: Scorebook) -> List<Layout> {
  var found = List<Layout>()
  if self == before { return found }
  for layout, best in before.bests {
    if best is :won(_) and @bests.get(layout) != best { found.push(layout) }
  }

  found
}

// Takes each result that's better in `other`, and each winning plan that's later there.
pub fn Scorebook.merge(edit self, other: Scorebook, is_later: pure fn(Layout) -> Bool) {
  claim every layout: Layout {
    @stars(layout) == max(old @stars(layout), other.stars(layout))
  }

  claim every layout: Layout {
    if other.stars(layout) == 3 and (old @stars(layout) < 3 or is_later(layout)) {
      @winning_plan(layout) == other.winning_plan(layout)
    } else {
      @winning_plan(layout) == old @winning_plan(layout)
    }
  }

  for layout, best in other.bests {
    if @bests.get(layout) == best { continue }
    if other.stars(layout) > @stars(layout) or (best is :won(_) and is_later(layout)) {
      @bests[layout] = best
    }
  }
}

// Takes back a result from a save. Returns false, and changes nothing, if its winning plan doesn't
// win or its layout is already here.
pub fn Scorebook.restore(edit self, layout: Layout, best: Best) -> Bool {
  if @bests.has(layout) { return false }
  if best is :won(plan) and stars_earned(layout, plan) < 3 { return false }
  @bests[layout] = best
  true
}
