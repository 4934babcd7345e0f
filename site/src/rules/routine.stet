// Works out from a plan when and how each musician leaves the pole.
import ./band { Musician, Slot, band_size, seat_decimeters }
import ./flight { Flight }
import ./plan { Angle, Plan }
import ./pole { Pole, Whirl }
import ./vector { Vector }

part proofs/routine

// Where her hands are before she starts.
pub const grip = Vector(0.0, 8.0)

const wind_up_degrees = 120

// `whirl` is how the pole was moving up to the moment that this musician let go. The prover
// can't follow a sine, so the `where` is checked at run time. routine.tests shows that no plan
// fails it.
pub data Departure { musician: Musician, whirl: Whirl, flight: Flight }
  where flight.starts_in_midair()

pub fn Departure.pole(self) -> Pole { @whirl.pole_at(@flight.since) }

// All that a plan says about the departure that has this turn.
pub spec fn is_as_planned(plan: Plan, turn: Int, departure: Departure) -> Bool {
  opaque

  plan.order.musicians.get(turn) == departure.musician
    and keeps_seat_velocity(plan, departure)
    and turns_about_balance_point(plan, turn, departure.whirl)
    and is_at_mark(plan, departure)
    and is_timely(departure)
}

// The flight starts where the musician's own seat is at that moment, and at that seat's velocity.
spec fn keeps_seat_velocity(plan: Plan, departure: Departure) -> Bool {
  seat = plan.seating.slot_of(departure.musician)
  identical(departure.flight.start, departure.pole().seat_position(seat))
    and identical(departure.flight.velocity, departure.pole().seat_velocity(seat))
}

// Until a departure, the pole turns steadily about the balance point of those who are still aboard.
spec fn turns_about_balance_point(plan: Plan, gone: Int, whirl: Whirl) -> Bool {
  identical(whirl.start.offset, pole.balance_point(plan, gone))
    and identical(whirl.start.degrees_a_second, pole.pace(plan, gone))
    and identical(whirl.acceleration, 0.0)
}

// The seat has come round to its mark, for the first time since the whirl began.
spec fn is_at_mark(plan: Plan, departure: Departure) -> Bool {
  opaque

  reached = departure.pole().degrees
  0.5 < reached - departure.whirl.start.degrees < 360.5 and any whole in 0..3000 {
    (reached - F64(whole)).abs() <= 1e-6 and points_at_mark(plan, departure.musician, whole)
  }
}

spec fn points_at_mark(plan: Plan, musician: Musician, pole_degrees: Int) -> Bool {
  half_turn = if plan.seating.slot_of(musician) < 3 { 180 } else { 0 }
  (pole_degrees + half_turn - plan.mark(musician)) % 360 == 0
}

// Nobody leaves at the same moment as the one before, and nobody waits for ever.
spec fn is_timely(departure: Departure) -> Bool {
  opaque

  0.0 < departure.whirl.since < departure.flight.since <= 300.0
}

// The first whirl follows the wind-up, and each other one follows the departure before it.
pub spec fn is_unbroken(plan: Plan, chain: [Departure]) -> Bool {
  every turn, departure in chain {
    if turn == 0 {
      identical(departure.whirl, first_whirl(plan))
    } else {
      follows_from(chain[turn - 1], departure.whirl)
    }
  }
}

// The whirl takes the pole up when and where this departure left it, with a center that lies on it.
spec fn follows_from(before: Departure, whirl: Whirl) -> Bool {
  opaque

  identical(whirl.since, before.flight.since)
    and identical(whirl.start.degrees, before.pole().degrees)
    and identical(whirl.start.center, before.pole().point(whirl.start.offset))
}

// The pole is level and still, with everyone aboard.
pub fn pole_at_rest(plan: Plan) -> Pole {
  offset = pole.balance_point(plan, 0)
  Pole { center: grip.plus(Vector(offset, 0.0)), offset, degrees: 0.0, degrees_a_second: 0.0 }
}

// She brings the pole up to the starting spin before anyone may leave.
pub fn wind_up(plan: Plan) -> Whirl {
  acceleration = pole.pace(plan, 0).powi(2) / F64(2 * wind_up_degrees)
  Whirl { since: 0.0, start: pole_at_rest(plan), acceleration }
}

// Each musician waits for the one before, and then lets go the next time that their seat comes
// round to their mark.
pub fn departures(plan: Plan) -> List<Departure> {
  claim result.size == band_size
  claim every turn, departure in result { is_as_planned(plan, turn, departure) }
  claim is_unbroken(plan, result)

  var found = List<Departure>(), whirl = first_whirl(plan), degrees = wind_up_degrees
  for turn, musician in plan.order.musicians {
    invariant found.size == turn and every i, done in found { is_as_planned(plan, i, done) }
    invariant is_unbroken(plan, found)
    invariant if turn == 0 {
      identical(whirl, first_whirl(plan))
    } else {
      follows_from(found[turn - 1], whirl)
    }

    invariant turns_about_balance_point(plan, turn, whirl)
    invariant 0.0 < whirl.since <= 30.0 + 40.0 * F64(turn)
    invariant wind_up_degrees <= degrees <= wind_up_degrees + 360 * turn
    invariant is_in_step(whirl.start.degrees, degrees, turn)

    seat = plan.seating.slot_of(musician)
    wait = degrees_until(plan.mark(musician), seat, degrees)
    time = whirl.time_to_turn(wait)
    at_release = whirl.pole_at(time)
    departure = Departure { musician, whirl, flight: Flight.from_seat(at_release, seat, time) }
    proof errors_add_up(whirl.start.degrees, at_release.degrees, degrees, wait, turn)
    proof reaches_mark(plan, departure, degrees + wait)
    proof waits_add_up(departure, turn)
    prove is_as_planned(plan, turn, departure)
    found.push(departure)
    whirl = Whirl { since: time, start: at_release.rebalanced(plan, turn + 1) }
    degrees += wait
  }

  found
}

pub fn departure_of(plan: Plan, musician: Musician) -> Departure {
  departures(plan)[plan.order.slot_of(musician)]
}

fn first_whirl(plan: Plan) -> Whirl {
  pace = pole.pace(plan, 0)
  start = Pole { ..pole_at_rest(plan), degrees: F64(wind_up_degrees), degrees_a_second: pace }
  Whirl { since: F64(2 * wind_up_degrees) / pace, start }
}

// This counts in whole degrees, so that rounding can never add or lose a turn.
fn degrees_until(mark: Angle, seat: Slot, pole_degrees: Int) -> Int {
  claim 1 <= result <= 360
  claim (pole_degrees + result - mark) % 360 == 0 or seat < 3
  claim (pole_degrees + result + 180 - mark) % 360 == 0 or seat >= 3

  seat_degrees = if seat_decimeters[seat] < 0 { pole_degrees + 180 } else { pole_degrees }
  360 - (seat_degrees - mark).floor_mod(360)
}

// After the last departure she brakes the bare pole, and stops it level.
pub fn winding_down(plan: Plan, last: Departure, time: F64) -> Pole {
  start = last.pole().rebalanced(plan, band_size)
  degrees_left = 300.0 - (start.degrees + 120.0).floor_mod(180.0)
  seconds = 2.0 * degrees_left / start.degrees_a_second
  whirl = Whirl { since: last.flight.since, start, acceleration: -start.degrees_a_second / seconds }
  whirl.pole_at(min(time, whirl.since + seconds))
}
