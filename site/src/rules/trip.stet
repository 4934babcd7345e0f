// One musician's whole story, from the pole to wherever they end up.
import ./band { Musician }
import ./bandstand { Outcome }
import ./flight { Flight }
import ./vector { Vector }

const path_steps = 48

// `touched` is when the flight first meets something.
pub data Trip { musician: Musician, flight: Flight, touched: F64, outcome: Outcome }

pub type Place = on_pole | in_flight | landed

pub fn Trip.is_on_pole(self, time: F64) -> Bool { time < @flight.since }

pub fn Trip.place_at(self, time: F64) -> Place {
  if @is_on_pole(time) { :on_pole } else if time < @landing_time() { :in_flight } else { :landed }
}

// Nobody climbs back on the pole, or takes off again after landing.
pub proof fn nobody_goes_back(trip: Trip, earlier: F64, later: F64) {
  require earlier <= later
  claim Int(trip.place_at(earlier)) <= Int(trip.place_at(later))
}

// The bound is loose, and only says that the landing comes.
pub spec fn Trip.flies_and_lands(self) -> Bool {
  @landing_time() returns _ and 0.0 < @flight.since < @landing_time() <= 340.0
}

pub proof fn Trip.comes_down(self) {
  require 0.0 <= @touched <= 320.0 and -0.01 <= @flight.position_at(@touched).y <= 400.0
  claim @landing_time() returns _
  claim @touched <= @landing_time() <= 340.0

  if @rebound() is some(bounce) { bounce.bounce_comes_down() }
}

// Where the musician is at a time after leaving the pole.
pub fn Trip.position_at(self, time: F64) -> Vector {
  leg = if time > @touched { @rebound() else @flight } else { @flight }
  leg.position_at(min(time, @landing_time()))
}

// Points along the trip, from the pole up to a time.
pub fn Trip.path(self, until: F64) -> List<Vector> {
  step = (until - @flight.since) / F64(path_steps)
  List.filled_by(path_steps + 1, i => @position_at(@flight.since + F64(i) * step))
}

pub fn Trip.landing_time(self) -> F64 {
  rebound = @rebound() else return @touched
  rebound.time_at_floor()
}

pub fn Trip.is_seated(self) -> Bool { @outcome is :seated(_) }

// Someone who meets a wall or an occupied cushion bounces off it, and falls in front of the stands.
fn Trip.rebound(self) -> Flight? {
  start = @flight.position_at(@touched)
  inward = if start.x < 0.0 { 1.0 } else { -1.0 }
  velocity = match @outcome {
    :bumped(_) => Vector(0.8 * inward, 4.0)
    :curtains => Vector(0.4 * inward, 1.0)
    :seated(_) | :sawdust => return none
  }

  Flight { since: @touched, start, velocity }
}
