// What a flight runs into, and who gets a cushion when two people want it.
import ./flight { Flight }
import ./vector { Vector }

part proofs/bandstand

// From the middle of a cushion to its edge. A cushion is known by the middle of its top.
pub const cushion_reach = 0.85

// From the middle of the ring to either wall of the tent.
pub const tent_reach = 12.3

pub type Target = cushion(Int) | floor | wall
pub data Touch { time: F64, target: Target }

pub type Outcome = seated(cushion: Int) | bumped(cushion: Int) | sawdust | curtains

// When a flight would meet a target if no cushion stopped it first, or none if it never would.
spec fn meeting_time(flight: Flight, cushions: [Vector], target: Target) -> F64? {
  grounded = try flight.time_down_to(0.0)
  overshoots = flight.position_at(grounded).x.abs() > tent_reach
  match target {
    :cushion(index) => {
      top = try cushions.get(index)
      time = try flight.time_down_to(top.y)
      if (flight.position_at(time).x - top.x).abs() <= cushion_reach { time } else { none }
    }
    :floor => if overshoots { none } else { grounded }
    :wall => {
      wall = if flight.velocity.x < 0.0 { -tent_reach } else { tent_reach }
      if overshoots { flight.time_across_to(wall) } else { none }
    }
  }
}

// The flight meets this target at this time, and no target any sooner.
pub spec fn is_first_touch(flight: Flight, cushions: [Vector], touch: Touch) -> Bool {
  identical(meeting_time(flight, cushions, touch.target), some(touch.time))
    and every target: Target {
      if meeting_time(flight, cushions, target) is some(time) { not (time < touch.time) }
    }
}

pub spec fn Outcome.target(self) -> Target {
  match self {
    :seated(cushion) | :bumped(cushion) => :cushion(cushion)
    :sawdust => :floor
    :curtains => :wall
  }
}

// The stands are upstage, so a cushion only catches someone who comes down on top of it.
pub fn first_touch(flight: Flight, cushions: [Vector]) -> Touch {
  claim is_first_touch(flight, cushions, result)
  claim if result.target is :cushion(_) { not result.time.is_nan() }

  grounded = flight.time_at_floor()
  var first = Touch { time: grounded, target: :floor }
  if flight.position_at(grounded).x.abs() > tent_reach {
    wall = if flight.velocity.x < 0.0 { -tent_reach } else { tent_reach }
    first = Touch { time: flight.time_across_to(wall), target: :wall }
  }

  for index, cushion in cushions {
    time = flight.time_down_to(cushion.y) else continue
    if time < first.time and (flight.position_at(time).x - cushion.x).abs() <= cushion_reach {
      first = Touch { time, target: :cushion(index) }
    }
  }

  first
}

// A cushion goes to whoever reaches it first, which needn't be whoever left the pole first.
pub fn outcome(touches: [Touch], turn: Int) -> Outcome {
  require 0 <= turn < touches.size
  claim match result {
    :seated(cushion) => touches[turn].target == :cushion(cushion) and is_first(touches, turn)
    :bumped(cushion) => touches[turn].target == :cushion(cushion) and not is_first(touches, turn)
    :sawdust => touches[turn].target == :floor
    :curtains => touches[turn].target == :wall
  }

  match touches[turn].target {
    :cushion(index) => if is_first(touches, turn) { :seated(index) } else { :bumped(index) }
    :floor => :sawdust
    :wall => :curtains
  }
}

// A dead heat goes to the one who left the pole earlier.
fn is_first(touches: [Touch], turn: Int) -> Bool {
  require 0 <= turn < touches.size

  own = touches[turn]
  for other, rival in touches {
    if other == turn or rival.target != own.target { continue }
    is_ahead = if turn < other { own.time <= rival.time } else { own.time < rival.time }
    if not is_ahead { return false }
  }

  true
}
