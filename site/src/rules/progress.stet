// What's kept between visits.
import json { Json }
import ./acts { Act }
import ./layout { Layout, Stars }
import ./plan { Plan }
import ./scorebook { Scorebook }
import ./win { Win, stars_earned }

pub data Progress {
  last_act: Act = :rehearsal,
  plans: Map<Act, Plan> = Map(),
  // These are the fixed acts' stars.
  best_stars: Map<Act, Stars> = Map(),
  own_layout: Layout = Act.own.first_layout(),
  own_stars: Scorebook = Scorebook(),
  // Guest Act's layout and its sender's plan, once a link has brought them.
  invitation: Setup? = none,
  guest_stars: Scorebook = Scorebook(),
  // When two windows' saves differ in a part, this tells which has the later change.
  changed_at: Dates = Map(),
}

pub Progress is Json

// What a change can replace. Stars aren't here, since they only ever go up.
pub type Part = plan(Act) | own_layout | invitation | own_win(Layout) | guest_win(Layout)

pub Part is Json

pub type Dates = Map<Part, Moment>

// All that a player can edit in an act, and so all that Undo brings back.
pub data Setup { layout: Layout, plan: Plan }

pub Setup is Json

pub fn Progress.bill(self) -> List<Act> {
  Act.all.filter(act => act != :guest or @invitation is not none)
}

pub fn Progress.setup(self, act: Act) -> Setup { Setup { layout: @layout(act), plan: @plan(act) } }

pub fn Progress.plan(self, act: Act) -> Plan { @plans.get(act) else acts.opening_plan }

pub fn Progress.layout(self, act: Act) -> Layout {
  claim if act.is_fixed { result == act.first_layout() }

  if act == :own { return @own_layout }
  if act == :guest and @invitation is some(sent) { sent.layout } else { act.first_layout() }
}

pub fn Progress.stars(self, act: Act) -> Stars { @stars_in(act, @layout(act)) }

// A fixed act has just one layout, so there it doesn't matter which is given.
pub fn Progress.stars_in(self, act: Act, layout: Layout) -> Stars {
  match act {
    :own => @own_stars.stars(layout)
    :guest => @guest_stars.stars(layout)
    else => @best_stars.get(act) else 0
  }
}

// What Olga advises from, if she knows a way to win this act in this layout.
pub fn Progress.known_win(self, act: Act, layout: Layout) -> Win? {
  claim if result is some(won) { won.layout == layout }
  claim if act == :own and result is some(won) { @own_stars.winning_plan(layout) == won.plan }
  claim if act == :guest and result is some(won) { @invitation?.plan == won.plan }
  claim if act == :own and @stars_in(act, layout) < 3 { result is none }

  known = match act {
    :own => @own_stars.winning_plan(layout)
    :guest => copy @invitation?.plan
    else => act.solution()
  }

  Win.of(layout, try known)
}

// Writes just what an edit has changed, so that one of the layout leaves the plan alone. Only Own
// Act's layout can be edited.
pub fn Progress.revise(edit self, act: Act, from: Setup, to: Setup) {
  claim @plan(act) == if to.plan == from.plan { old @plan(act) } else { to.plan }
  claim @layout(act)
    == if act == :own and to.layout != from.layout { to.layout } else { old @layout(act) }
  claim changes_only_setup_of(act, old self, self)

  if to.plan != from.plan { @plans[act] = to.plan }
  if to.layout != from.layout and act == :own { @own_layout = to.layout }
}

// Notes that the player changed Own Act's layout from one to the other, which may be a touch-up.
pub fn Progress.touch_up(edit self, from: Layout, to: Layout) {
  spec before = old @own_stars
  claim if to.is_touch_up_of(from) and before.winning_plan(from) is some(plan) {
    stars_earned(to, plan) < 3 or @stars_in(:own, to) == 3
  }

  // No star or winning plan is lost, and no plan, layout or other act changes.
  claim every layout: Layout { @own_stars.stars(layout) >= before.stars(layout) }
  claim every layout: Layout {
    if before.winning_plan(layout) is some(plan) { @own_stars.winning_plan(layout) == plan }
  }

  claim identical(self, Progress { ..old self, own_stars: @own_stars })

  // Nothing else gains a star, and nor does a layout that Olga's advice couldn't win.
  claim every layout: Layout {
    @own_stars.stars(layout) == before.stars(layout)
      or (layout == to
        and to.is_touch_up_of(from)
        and before.winning_plan(from) is some(plan)
        and @own_stars.winning_plan(to) == plan
        and stars_earned(to, plan) == 3)
  }

  @own_stars.touch_up(from, to)
}

// Returns false, and changes nothing, unless the act has the expected layout and plan.
pub fn Progress.replace_setup(edit self, act: Act, expected: Setup, revised: Setup) -> Bool {
  claim result == (old @setup(act) == expected)
  claim if result { identical(@plan(act), revised.plan) } else { identical(self, old self) }
  claim @layout(act) == if result and act == :own { revised.layout } else { old @layout(act) }
  claim changes_only_setup_of(act, old self, self)

  if @setup(act) != expected { return false }
  @revise(act, expected, revised)
  true
}

// Makes a link's layout Guest Act's, unless it already is.
pub fn Progress.invite(edit self, won: Win) {
  claim @invitation is not none and @layout(:guest) == won.layout
  claim if old @invitation?.layout == won.layout {
    identical(self, old self)
  } else {
    @plan(:guest) == acts.opening_plan and @invitation?.plan == won.plan
  }

  claim changes_only_setup_of(:guest, old self, self)

  if @invitation?.layout == won.layout { return }
  @invitation = Setup { layout: won.layout, plan: won.plan }
  @plans[:guest] = acts.opening_plan
}

// No other act changes, and no star or winning plan is gained or lost.
spec fn changes_only_setup_of(act: Act, before: Progress, after: Progress) -> Bool {
  (every other: Act {
    other == act or identical(after.setup(other), before.setup(other))
  })
    and identical(after.best_stars, before.best_stars)
    and identical(after.own_stars, before.own_stars)
    and identical(after.guest_stars, before.guest_stars)
    and after.last_act == before.last_act
}

// Notes that a plan was performed in this layout, which the act may no longer have.
pub fn Progress.award(edit self, act: Act, layout: Layout, plan: Plan) {
  // A bad night never costs a star that has been earned.
  claim every other: Act {
    every where_won: Layout {
      @stars_in(other, where_won) >= (old self).stars_in(other, where_won)
    }
  }

  claim @stars_in(act, layout) == max(stars_earned(layout, plan), old @stars_in(act, layout))

  // Stars only count for the act and the layout that they were earned in.
  claim every other: Act {
    every elsewhere: Layout {
      (other == act and (act.is_fixed or elsewhere == layout))
        or @stars_in(other, elsewhere) == (old self).stars_in(other, elsewhere)
    }
  }

  claim identical(@plans, old @plans) and @own_layout == old @own_layout
  claim identical(@invitation, old @invitation)

  match act {
    :own => @own_stars.record(layout, plan)
    :guest => @guest_stars.record(layout, plan)
    else => @best_stars[act] = max(stars_earned(layout, plan), @stars_in(act, layout))
  }
}
