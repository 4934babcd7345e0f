// Points the camera during a show. That depends only on the time, so a skip or a slow frame can't
// leave it behind.
import ./camera { Camera, stage_corner, stage_height }
import ./figure { Figure, eased }
import ./tent { curtain_edge, valance_depth }
import ../rules/performance { Performance }
import ../rules/show { Show, breath_seconds, replay_margin }
import ../rules/trip { Trip }
import ../rules/vector { Vector }

const flight_steps = 48

// The view starts to pull back this long before it has to, which is less than any wind-up takes.
const lead_seconds = 1.2

// It goes a little farther than it has to, so that nobody grazes the valance.
const generosity = 1.12

// `caption_share` is how much of the picture's height is behind a replay's caption, or above it.
pub fn camera_for(show: Show, caption_share: F64 = 0.0) -> Camera {
  match show.scene {
    :flying => Camera.pulled_back(growth_at(show.performance, show.time))
    :replay(trip) => following(show, trip, caption_share)
    :bandstand | :over => camera.whole_stage
  }
}

// Whoever sails into a curtain sinks behind it, unless the view makes room to show them whole.
pub fn is_band_before_curtains(show: Show) -> Bool {
  has_high_flyer(show.performance)
    or (show.scene is :replay(trip) and farthest(show.performance, trip).x > curtain_edge)
}

// How much more than the stage the act shows, as a share of it.
fn growth_at(performance: Performance, time: F64) -> F64 {
  if not has_high_flyer(performance) { return 0.0 }

  // This is at least the largest, and doesn't jerk as one flyer takes over from another.
  generosity * performance.trips.sum(trip => growth_for(performance, trip, time).powi(2)).sqrt()
}

// Each moment of a flight asks for the room that it needs, and gives it back within the breath that
// comes before the bandstand.
fn growth_for(performance: Performance, trip: Trip, time: F64) -> F64 {
  var most = 0.0
  for moment in moments_of(trip) {
    corner = outer_corner(performance, trip, moment)
    needed = max(
      corner.x / stage_corner.x - 1.0,
      (corner.y + valance_depth - stage_corner.y) / stage_height,
    )
    away = max((moment - time) / lead_seconds, (time - moment) / breath_seconds)
    if away < 1.0 { most = max(most, needed * eased(1.0 - away)) }
  }

  most
}

// A replay moves in on the flyer before the release, and holds that to the end. It goes beyond the
// stage only as far as they do.
fn following(show: Show, trip: Trip, caption_share: F64) -> Camera {
  closeness = eased((1.0 + (show.time - trip.flight.since) / replay_margin).clamp(0.0, 1.0))
  zoom = 1.0 + 0.7 * closeness
  present = outer_corner(show.performance, trip, show.time)
  to_come = present.at_least(farthest(show.performance, trip)).minus(present)
  hidden = Vector(0.0, max(valance_depth, caption_share * stage_height / zoom))
  corner = present.plus(to_come.times(closeness)).plus(hidden).at_least(stage_corner)

  // It aims above them if the caption comes down to the middle of the picture.
  flyer = Figure.performing(show.performance, trip, show.time).anchor
  lowest_aim = present.y + hidden.y - stage_height / zoom / 2.0
  Camera.following(Vector(flyer.x, max(flyer.y, lowest_aim)), zoom, corner)
}

fn has_high_flyer(performance: Performance) -> Bool {
  performance.trips.any(trip => farthest(performance, trip).y + valance_depth > stage_corner.y)
}

// How far to either side, and how high, any part of a musician is at a time.
fn outer_corner(performance: Performance, trip: Trip, time: F64) -> Vector {
  posed = Figure.performing(performance, trip, time)
  Vector(posed.chest().x.abs() + posed.posture.radius, posed.chest().y + posed.posture.radius)
}

// The same, over their whole flight.
fn farthest(performance: Performance, trip: Trip) -> Vector {
  var corner = Vector(0.0, 0.0)
  for moment in moments_of(trip) {
    corner = corner.at_least(outer_corner(performance, trip, moment))
  }

  corner
}

fn moments_of(trip: Trip) -> List<F64> {
  step = (trip.landing_time() - trip.flight.since) / F64(flight_steps)
  List.filled_by(flight_steps + 1, i => trip.flight.since + F64(i) * step)
}
