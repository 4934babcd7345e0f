// What it means to drag something on the stage.
import ./adjustment { Adjustment }
import ./band { Musician, Slot, band_size, seat_meters }
import ./bandstand { cushion_reach }
import ./layout { Layout, Spot }
import ./plan { Plan }
import ./routine
import ./vector { Vector }

// What a press took hold of. A cushion's `offset` leads from the pointer to its place, so that it
// doesn't jump when it's pressed off center.
pub type Drag =
  | mark(Musician, pressed_at: Vector)
  | rider(Musician)
  | cushion(Slot, began_at: Spot, offset: Vector)

// Marks are drawn over riders, so one that's within `reach` comes first.
pub fn Drag.of_musician(plan: Plan, point: Vector, reach: F64) -> Drag? {
  departures = routine.departures(plan)
  nearest = try departures.min_by(departure => departure.flight.start.distance_to(point))
  if nearest.flight.start.distance_to(point) <= reach { return :mark(nearest.musician, point) }

  seat = nearest_seat(point)
  if (point.x - seat_meters(seat)).abs() > 0.5 { return none }
  if not (0.0 <= routine.grip.y - point.y <= 2.0) { return none }
  :rider(plan.seating.musicians[seat])
}

// From the top of a cushion down to the middle of its stuffing.
const half_depth = 0.25

// Takes hold of the nearest cushion, if the press is on it or within `reach` of its middle.
pub fn Drag.of_cushion(layout: Layout, point: Vector, reach: F64) -> Drag? {
  offsets = layout.cushions().map(top => top.minus(point))
  near = List
    .filled_by(band_size, cushion => cushion)
    .filter(
      it => offsets[it].x.abs() <= max(reach, cushion_reach)
        and (offsets[it].y - half_depth).abs() <= reach
    )
  cushion = try near.min_by(it => offsets[it].length())
  :cushion(cushion, layout.spots[cushion], offsets[cushion])
}

pub fn Drag.musician(self) -> Musician? {
  match self {
    :mark(musician, _) | :rider(musician) => musician
    :cushion(_, _, _) => none
  }
}

// What the drag asks for with the pointer at `point`, whether or not that's allowed.
pub fn Drag.adjustment_at(self, point: Vector) -> Adjustment {
  match self {
    :mark(musician, pressed_at) => :sweep(musician, pressed_at, point)
    :rider(musician) => :seat(musician, nearest_seat(point))
    :cushion(cushion, _, offset) => {
      top = point.plus(offset)
      :place(cushion, Spot(decimeters(top.x), decimeters(top.y)))
    }
  }
}

fn nearest_seat(point: Vector) -> Slot {
  var nearest: Slot = 0
  for seat in 1..band_size {
    if point.x > (seat_meters(seat - 1) + seat_meters(seat)) / 2.0 { nearest = seat }
  }

  nearest
}

fn decimeters(meters: F64) -> Int {
  (meters * 10.0).round().to_int() else panic("a pointer is never that far off")
}
