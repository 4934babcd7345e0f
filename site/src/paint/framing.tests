import ../rules/acts { Act }
import ../rules/balance
import ../rules/samples { Scatter, Shuffle, approved, high_plan, rehearsal_show }

const frame_seconds = 0.02

// The edges of what a camera shows, in meters.
data View { left: F64, right: F64, bottom: F64, top: F64 }

fn view_of(aimed: Camera) -> View {
  (middle, across, up) = (aimed.focus, 13.0 / aimed.zoom, 7.8 / aimed.zoom)
  View {
    left: middle.x - across,
    right: middle.x + across,
    bottom: middle.y - up,
    top: middle.y + up,
  }
}

// The valance hides the top 0.67 m.
fn View.shows(self, center: Vector, radius: F64) -> Bool {
  @left + radius <= center.x <= @right - radius
    and @bottom + radius <= center.y <= @top - 0.67 - radius
}

// A circle round a whole musician. Its radius is measured from musicians.stet.
fn outline(show: Show, trip: Trip) -> (Vector, F64) {
  posed = Figure.performing(show.performance, trip, show.time)
  chest = posed.anchor.plus(Vector.toward(90.0 - posed.tilt.to_degrees()).times(posed.drop))
  (
    chest,
    match posed.posture {
      :hanging => 1.18
      :dazed => 1.28
      :tumbling | :playing => 1.03
    },
  )
}

// Few plans send anyone high, so this spins faster and aims the outer seats upward.
fn lofty(shuffle: Shuffle) -> balance.Approved {
  var aimed = Shuffle { ..shuffle, spin: max(shuffle.spin, 26) }.accepted().plan
  for seat in [0, 5] {
    rider = aimed.seating.musicians[seat]
    aimed.set_mark(rider, 150 + aimed.mark(rider) % 90)
  }

  approved(aimed)
}

fn reaches_valance(take show: Show) -> Bool {
  while show.scene == :flying {
    for trip in show.performance.trips {
      (chest, radius) = outline(show, trip)
      if trip.place_at(show.time) == :in_flight and chest.y + radius > 14.1 - 0.67 { return true }
    }

    show.advance(frame_seconds)
  }

  false
}

fn expect_act_in_sight(take show: Show) {
  is_high = reaches_valance(show)
  var last = view_of(camera_for(show))
  expect camera_for(show) == camera.whole_stage
  while show.scene == :flying {
    show.advance(frame_seconds)
    seen = view_of(camera_for(show))
    expect show.layout.cushions().all(top => seen.shows(top, 1.0))
    for trip in show.performance.trips {
      (chest, radius) = outline(show, trip)

      // An act with no high flyer keeps to the usual view, even if someone is in the curtains.
      is_sunk = chest.x.abs() > 11.5 and not is_high
      center = if is_sunk { Vector(0.0, chest.y) } else { chest }
      expect trip.place_at(show.time) != :in_flight or seen.shows(center, radius)
    }

    // The view never jumps, and keeps its foot on the floor.
    expect seen.top.is_near(last.top, 0.4) and seen.bottom.is_near(-1.5, 1e-9)
    last = seen
  }

  expect camera_for(show) == camera.whole_stage
}

fn has_flight_above(show: Show, height: F64) -> Bool {
  show.performance.trips.any(trip => trip.path(trip.touched).any(point => point.y > height))
}

// On the smallest screens, the caption covers over half of the picture.
type CaptionPercent = Int where 0 <= it <= 60

fn expect_replays_in_sight(take show: Show, caption: CaptionPercent) {
  covered = F64(caption) / 100.0
  for trip in show.performance.misses() {
    show.replay(trip)
    var last = view_of(camera_for(show, caption_share: covered))
    while show.scene != :over {
      seen = view_of(camera_for(show, caption_share: covered))
      (chest, radius) = outline(show, trip)
      expect seen.shows(chest, radius)
      expect chest.y + radius <= seen.top - covered * (seen.top - seen.bottom)
      expect seen.top.is_near(last.top, 1.0) and seen.bottom >= -1.5 - 1e-9
      last = seen
      show.advance(frame_seconds)
    }
  }
}

test "every flyer is wholly in sight, with the cushions" (
  shuffle: Shuffle,
  act: Act,
  scatter: Scatter,
) {
  set_time_limit(120s)
  expect_act_in_sight(Show(act, scatter.layout_for(act), each(shuffle.accepted(), lofty(shuffle))))
}

test "whoever is replayed is wholly in sight" (
  shuffle: Shuffle,
  act: Act,
  scatter: Scatter,
  caption: CaptionPercent,
) {
  expect_replays_in_sight(
    Show(act, scatter.layout_for(act), each(shuffle.accepted(), lofty(shuffle))),
    caption,
  )
}

test "a flight to 18.5 m is in sight from end to end" {
  show = rehearsal_show(high_plan())
  expect has_flight_above(show, 18.5)
  expect_act_in_sight(show)
  expect_replays_in_sight(show, each(0, 25, 60))
}

test "an act in which nobody nears the top keeps to the usual view" (
  shuffle: Shuffle,
  act: Act,
  scatter: Scatter,
) {
  opening = approved(acts.opening_plan)
  var show = Show(act, scatter.layout_for(act), each(opening, shuffle.accepted()))
  if show.performance.plan() != opening.plan and has_flight_above(show, 11.7) { return }
  while show.scene is :flying | :bandstand {
    expect camera_for(show) == camera.whole_stage
    show.advance(0.2)
  }
}
