// What it means to drag something on the stage.
import ./band { Musician, Slot, band_size, seat_meters }
import ./bandstand { cushion_reach }
import ./layout { Layout, Spot }
import ./plan { Plan }
import ./routine
import ./vector { Vector }

pub type Handle = mark | rider

pub data Gesture { musician: Musician, handle: Handle, pressed_at: Vector }

// What a press takes hold of. Marks are drawn over riders, so one that's within `reach` comes
// first.
pub fn Gesture.begin(plan: Plan, point: Vector, reach: F64) -> Gesture? {
  departures = routine.departures(plan)
  nearest = try departures.min_by(departure => departure.flight.start.distance_to(point))
  if nearest.flight.start.distance_to(point) <= reach {
    return Gesture { musician: nearest.musician, handle: :mark, pressed_at: point }
  }

  seat = nearest_seat(point)
  if (point.x - seat_meters(seat)).abs() > 0.5 { return none }
  if not (0.0 <= routine.grip.y - point.y <= 2.0) { return none }
  Gesture { musician: plan.seating.musicians[seat], handle: :rider, pressed_at: point }
}

// Takes the plan as it was at the press, and gives it as it is with the pointer at `point`.
pub fn Gesture.applied(self, take plan: Plan, point: Vector) -> Plan {
  match @handle {
    :rider => plan.seating.move(plan.seating.slot_of(@musician), nearest_seat(point))
    :mark => {
      center = routine.departure_of(plan, @musician).pole().center
      swept = point.minus(center).degrees() - @pressed_at.minus(center).degrees()
      angle = plan.mark(@musician) + swept.round().to_int_clamped(-360, 360)
      plan.set_mark(@musician, angle.floor_mod(360))
    }
  }

  plan
}

fn nearest_seat(point: Vector) -> Slot {
  var nearest: Slot = 0
  for seat in 1..band_size {
    if point.x > (seat_meters(seat - 1) + seat_meters(seat)) / 2.0 { nearest = seat }
  }

  nearest
}

// A cushion that's being dragged. `offset` leads from the pointer to its place, so that it doesn't
// jump when it's pressed off center.
pub data Haul { cushion: Slot, began_at: Spot, offset: Vector }

// From the top of a cushion down to the middle of its stuffing.
const half_depth = 0.25

// Takes hold of the nearest cushion, if the press is on it or within `reach` of its middle.
pub fn Haul.begin(layout: Layout, point: Vector, reach: F64) -> Haul? {
  offsets = layout.cushions().map(top => top.minus(point))
  hauls = List.filled_by(band_size, cushion => Haul {
    cushion,
    began_at: layout.spots[cushion],
    offset: offsets[cushion],
  })

  near = hauls.filter(
    it => it.offset.x.abs() <= max(reach, cushion_reach)
      and (it.offset.y - half_depth).abs() <= reach
  )
  near.min_by(it => it.offset.length())
}

// Where the cushion would be with the pointer at `point`, whether or not it may stand there.
pub fn Haul.spot_at(self, point: Vector) -> Spot {
  top = point.plus(@offset)
  Spot(decimeters(top.x), decimeters(top.y))
}

fn decimeters(meters: F64) -> Int {
  (meters * 10.0).round().to_int() else panic("a pointer is never that far off")
}
