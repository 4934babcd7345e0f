// Puts two windows' saves together, when each was made without the other's latest changes.
import ./acts { Act }
import ./layout { Layout, Stars }
import ./plan { Plan }
import ./progress { Dates, Part, Progress }
import ./scorebook { Scorebook }

// Dates each part that a change has replaced.
pub fn date_changes(edit saved: Progress, before: Progress, now: Moment) {
  var parts = Act.all.filter(act => saved.plan(act) != before.plan(act)).map(act => Part.plan(act))
  if saved.own_layout != before.own_layout { parts.push(:own_layout) }
  if saved.invitation != before.invitation { parts.push(:invitation) }
  parts += saved.own_stars.won_again_since(before.own_stars).map(it => Part.own_win(it))
  parts += saved.guest_stars.won_again_since(before.guest_stars).map(it => Part.guest_win(it))

  // A change is later than the one that it replaces, even if the clock has been put back.
  for part in parts {
    saved.changed_at[part] = max(now, date_of(before.changed_at, part) + 1ms)
  }
}

// Takes whatever `other` has that's better or later. A tie keeps what's saved, so that two windows
// never go on answering each other.
pub fn merge(edit saved: Progress, other: Progress) {
  // No star is lost, and none is made up.
  claim every act: Act {
    every layout: Layout {
      saved.stars_in(act, layout)
        == max((old saved).stars_in(act, layout), other.stars_in(act, layout))
    }
  }

  // A plan or a layout only gives way to a later change of that same one.
  claim every act: Act {
    if is_later(other.changed_at, old saved.changed_at, :plan(act)) and other.plans.has(act) {
      saved.plan(act) == other.plan(act)
    } else {
      saved.plan(act) == (old saved).plan(act)
    }
  }

  claim saved.own_layout
    == if is_later(other.changed_at, old saved.changed_at, :own_layout) {
      other.own_layout
    } else {
      old saved.own_layout
    }

  claim saved.invitation
    == if other.invitation is not none
        and (old saved.invitation is none
          or is_later(other.changed_at, old saved.changed_at, :invitation)) {
            other.invitation
          } else {
            old saved.invitation
          }

  // Nor does a winning plan.
  claim every layout: Layout {
    saved.own_stars.winning_plan(layout) == kept_win(
      old saved.own_stars,
      other.own_stars,
      layout,
      is_later(other.changed_at, old saved.changed_at, :own_win(layout)),
    )
  }

  claim every layout: Layout {
    saved.guest_stars.winning_plan(layout) == kept_win(
      old saved.guest_stars,
      other.guest_stars,
      layout,
      is_later(other.changed_at, old saved.changed_at, :guest_win(layout)),
    )
  }

  (ours, theirs) = (copy saved.changed_at, other.changed_at)
  merge_plans(edit saved.plans, other.plans, act => is_later(theirs, ours, :plan(act)))
  if is_later(theirs, ours, :own_layout) { saved.own_layout = other.own_layout }
  if other.invitation is not none
      and (saved.invitation is none or is_later(theirs, ours, :invitation)) {
    saved.invitation = other.invitation
  }

  merge_stars(edit saved.best_stars, other.best_stars)
  saved.own_stars.merge(other.own_stars, layout => is_later(theirs, ours, :own_win(layout)))
  saved.guest_stars.merge(other.guest_stars, layout => is_later(theirs, ours, :guest_win(layout)))
  merge_dates(edit saved.changed_at, theirs)
}

spec fn kept_win(
  ours: Scorebook,
  theirs: Scorebook,
  layout: Layout,
  is_theirs_later: Bool,
) -> Plan? {
  (first, second) = if is_theirs_later { (theirs, ours) } else { (ours, theirs) }
  if first.stars(layout) == 3 { first.winning_plan(layout) } else { second.winning_plan(layout) }
}

fn merge_plans(edit ours: Map<Act, Plan>, theirs: Map<Act, Plan>, is_wanted: pure fn(Act) -> Bool) {
  claim every act: Act {
    ours.get(act)
      == if theirs.has(act) and is_wanted(act) { theirs.get(act) } else { (old ours).get(act) }
  }

  for act, plan in theirs {
    if is_wanted(act) { ours[act] = plan }
  }
}

fn merge_stars(edit ours: Map<Act, Stars>, theirs: Map<Act, Stars>) {
  claim every act: Act {
    (ours.get(act) else 0) == max((old ours).get(act) else 0, theirs.get(act) else 0)
  }

  for act, stars in theirs {
    if stars > (ours.get(act) else 0) { ours[act] = stars }
  }
}

fn merge_dates(edit ours: Dates, theirs: Dates) {
  for part, date in theirs {
    if is_later(theirs, ours, part) { ours[part] = date }
  }
}

fn is_later(one: Dates, other: Dates, part: Part) -> Bool {
  one.get(part) is some(date) and date > date_of(other, part)
}

fn date_of(dates: Dates, part: Part) -> Moment { dates.get(part) else Moment.epoch() }
