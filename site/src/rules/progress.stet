// What's kept between visits.
import json { Json }
import ./acts { Act }
import ./layout { Stars }
import ./plan { Plan }

pub data Progress {
  last_act: Act = :rehearsal,
  plans: Map<Act, Plan> = Map(),
  best_stars: Map<Act, Stars> = Map(),
}

pub Progress is Json

pub fn Progress.plan(self, act: Act) -> Plan { @plans.get(act) else acts.opening_plan }

pub fn Progress.stars(self, act: Act) -> Stars { @best_stars.get(act) else 0 }

// Returns false, and changes nothing, unless the act has the expected plan.
pub fn Progress.replace_plan(edit self, act: Act, expected: Plan, revised: Plan) -> Bool {
  claim result == (old @plan(act) == expected)
  claim if result { identical(@plan(act), revised) } else { identical(self, old self) }
  claim every other: Act {
    other == act or identical(@plan(other), (old self).plan(other))
  }

  claim identical(@best_stars, old @best_stars) and @last_act == old @last_act

  if @plan(act) != expected { return false }
  @plans[act] = revised
  true
}

pub fn Progress.award(edit self, act: Act, stars: Stars) {
  // A bad night never costs a star that has been earned.
  claim every other: Act { @stars(other) >= (old self).stars(other) }
  claim @stars(act) == max(stars, old @stars(act))
  claim every other: Act { other == act or @stars(other) == (old self).stars(other) }
  claim identical(@plans, old @plans)

  @best_stars[act] = max(stars, @stars(act))
}
