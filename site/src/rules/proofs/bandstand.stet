part of bandstand

// The turn of whoever gets a cushion. Its claim shows that every race has a winner.
pub spec fn winner(touches: [Touch], cushion: Int) -> Int? {
  require every touch in touches { touch.target != :cushion(cushion) or not touch.time.is_nan() }
  claim match result {
    none => every touch in touches { touch.target != :cushion(cushion) }
    some(turn) => 0 <= turn < touches.size
      and touches[turn].target == :cushion(cushion)
      and is_first(touches, turn)
  }

  last = try touches.last()
  leader = winner(touches[..touches.size - 1], cushion)
  if last.target != :cushion(cushion) { return leader }
  if leader is some(turn) and touches[turn].time <= last.time { turn } else { touches.size - 1 }
}

proof fn wall_is_met(flight: Flight, grounded: F64, wall: F64) {
  require flight.starts_in_midair() and 0.0 <= flight.since <= 300.0
  require flight.since < grounded <= flight.since + 10.0
  require flight.position_at(grounded).x.abs() > tent_reach
  require identical(wall, if flight.velocity.x < 0.0 { -tent_reach } else { tent_reach })
  claim flight.since < flight.time_across_to(wall)
  claim flight.time_across_to(wall) <= grounded + 1e-6

  prove 0.0 <= grounded <= 311.0
}

// A flight takes some time to meet anything, and it's not under the floor when it does.
pub proof fn touch_is_in_flight(flight: Flight, cushions: [Vector], touch: Touch) {
  require flight.starts_in_midair() and 0.0 <= flight.since <= 300.0
  require is_first_touch(flight, cushions, touch)
  claim flight.since < touch.time <= 320.0
  claim -0.01 <= flight.position_at(touch.time).y <= 400.0

  // The floor or a wall is always met, so the first touch can be no later than that.
  flight.floor_is_met()
  grounded = flight.time_down_to(0.0) else return
  if flight.position_at(grounded).x.abs() > tent_reach {
    wall = if flight.velocity.x < 0.0 { -tent_reach } else { tent_reach }
    wall_is_met(flight, grounded, wall)
    prove identical(meeting_time(flight, cushions, :wall), some(flight.time_across_to(wall)))
  } else {
    prove identical(meeting_time(flight, cushions, :floor), some(grounded))
  }

  prove grounded <= grounded + 1e-6 <= 320.0
  flight.stays_up(touch.time)
}
