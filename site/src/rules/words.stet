// Puts refusals, landings, verdicts, bad links and damage into words.
import ./balance { Refusal }
import ./bandstand { cushion_reach }
import ./layout { Misplacement, cushion_letter }
import ./link { Fault }
import ./meters
import ./plan { Plan }
import ./rescue { Loss, Owner }
import ./show { Show }
import ./trip { Place, Trip }
import ./vector { Vector }

pub fn refusal_reason(plan: Plan, refusal: Refusal) -> Text {
  moment = if refusal.gone == 0 {
    "With everyone aboard"
  } else {
    "Once {plan.order.musicians[refusal.gone - 1].nickname} lets go"
  }

  "{moment}, the pole leans {lean(refusal.lean)}. At {plan.spin} rpm, Olga's limit is {refusal.limit}."
}

pub fn lean(amount: Int) -> Text {
  if amount == 0 { return "level" }
  side = if amount < 0 { "left" } else { "right" }
  "{amount.abs()} kg·m {side}"
}

pub fn misplacement(found: Misplacement) -> Text {
  reason: Text = match found.reason {
    :too_far_out =>
      "too far out. Keep within {meters.for_sentence(layout.farthest_out)} m of the middle"
    :too_low => "too low. Keep at least {meters.for_sentence(layout.lowest)} m up"
    :too_high => "too high. Keep at most {meters.for_sentence(layout.highest)} m up"
    :near_pole =>
      "too near the pole. Keep {meters.for_sentence(layout.pole_clearance)} m from its middle"
    :near_cushion(other) => "too near {cushion_letter(other)}. Keep {meters.for_sentence(layout.cushion_gap)} m apart sideways"
  }

  "({meters.for_sentence(found.spot.x)}, {meters.for_sentence(found.spot.y)}) is {reason}."
}

pub fn unreadable(field: Str) -> Text { "{field} has to be a number in tenths, such as 2.4." }

pub fn verdict(show: Show) -> Text {
  soloist = show.layout.soloist.nickname
  match show.stars() {
    0 => "The crowd thinks that you're the clowns. Seat four for a star."
    1 => "That's most of a band! Seat all six for a second star."
    2 => "A full bandstand! For the third star, give {soloist} the gold cushion."
    else => "A full bandstand, and {soloist} has the solo. The crowd is on its feet!"
  }
}

pub fn whereabouts(show: Show, trip: Trip) -> Text {
  place = if show.has_result() { Place.landed } else { trip.place_at(show.time) }
  match place {
    :on_pole => "is on the pole"
    :in_flight => "is in flight"
    :landed => landing(trip, show.performance.trips, show.layout.cushions())
  }
}

// `trips` is the whole band's, since a miss is measured from a cushion that stayed empty.
fn landing(trip: Trip, trips: [Trip], cushions: [Vector]) -> Text {
  match trip.outcome {
    :seated(cushion) => "sat on cushion {cushion_letter(cushion)}"
    :bumped(cushion) => {
      sitter = occupant(trips, cushion) else panic("nobody bounces off an empty cushion")
      "bounced off {sitter.musician.nickname} on cushion {cushion_letter(cushion)}"
    }
    :curtains => "sailed into the curtains"
    :sawdust => near_miss(trip, nearest_empty(trip, trips, cushions), cushions)
  }
}

fn occupant(trips: [Trip], cushion: Int) -> Trip? {
  trips.first_where(trip => trip.outcome == :seated(cushion))
}

fn near_miss(trip: Trip, cushion: Int, cushions: [Vector]) -> Text {
  (top, letter) = (cushions[cushion], cushion_letter(cushion))
  time = trip.flight.time_down_to(top.y) else return "flew too low for cushion {letter}"
  error = trip.flight.position_at(time).x - top.x

  // This rounds up, so that nobody misses by 0.0 m.
  gap = ((error.abs() - cushion_reach) * 10.0).ceil() / 10.0

  // The flight goes on below the cushion's height, so it may not end on the side where it missed.
  at_floor = trip.position_at(trip.touched).x - top.x
  passes_under = if error < 0.0 { at_floor >= -cushion_reach } else { at_floor <= cushion_reach }
  if passes_under {
    return "came down {gap.to_fixed(1)} m short of cushion {letter}, and passed under it"
  }

  side = if error < 0.0 { "left" } else { "right" }
  "fell {gap.to_fixed(1)} m {side} of cushion {letter}"
}

fn nearest_empty(trip: Trip, trips: [Trip], cushions: [Vector]) -> Int {
  path = trip.path(trip.touched)
  empty = List.filled_by(cushions.size, i => i).filter(cushion => occupant(trips, cushion) is none)
  nearest = empty.min_by(cushion => closest_approach(path, cushions[cushion]))
  nearest else panic("a miss leaves a cushion empty")
}

fn closest_approach(path: [Vector], target: Vector) -> F64 {
  path.map(point => point.distance_to(target)).min() else panic("a path has points")
}

pub fn bad_link(fault: Fault) -> Text {
  reason: Text = match fault {
    :unreadable => "That link can't be read. It may have been cut short."
    :forbidden_layout(none) => "That link has a forbidden layout."
    :forbidden_layout(some(found)) =>
      "That link has a forbidden layout. {cushion_letter(found.cushion)} at {misplacement(found)}"
    :refused(plan, refusal) => "Olga refuses that link's plan. {refusal_reason(plan, refusal)}"
    :too_few_stars(stars) =>
      "That link's plan earns {stars.with_noun("star", "stars")}, and needs 3."
  }

  "{reason} Nothing was changed."
}

pub fn damage(losses: [Loss]) -> Text {
  require not losses.is_empty()

  if losses == [:everything] {
    return "Your save couldn't be read, so every act starts afresh."
  }

  (parts, last) = (losses.map(lost_part), losses.size - 1)
  listed = if last == 0 { parts[0] } else { "{parts[..last].join(", ")} and {parts[last]}" }
  verb = if last == 0 and losses[0] is not :stars(_) | :layout_stars(_, _) { "was" } else { "were" }
  "Your save was damaged. {listed[..1].upper_ascii()}{listed[1..]} {verb} lost."
}

fn lost_part(loss: Loss) -> Text {
  match loss {
    :plan(owner) => "{whose(owner)} plan"
    :stars(owner) => "{whose(owner)} stars"
    :layout_stars(act, layouts) =>
      "{whose(:named(act))} stars for {layouts.with_noun("layout", "layouts")}"
    :own_layout => "Own Act's layout"
    :guest_act => "Guest Act"
    :last_act => "the record of your last act"
    :everything => "everything"
  }
}

fn whose(owner: Owner) -> Text {
  match owner {
    :named(act) => if act.title.ends_with("s") { "{act.title}'" } else { "{act.title}'s" }
    :unknown => "an unknown act's"
    :every_act => "every act's"
  }
}
