import ../rules/acts { Act }
import ../rules/samples { Scatter, Shuffle }

test "everyone is drawn hanging, tumbling and then at rest, and never jumps" (
  shuffle: Shuffle,
  act: Act,
  scatter: Scatter,
) {
  performance = Performance(shuffle.accepted(), scatter.layout_for(act).cushions())
  for trip in performance.trips {
    var last = Figure.performing(performance, trip, 0.0), time = 0.0
    var postures: List<Posture> = [last.posture]
    while time < trip.landing_time() + 0.5 {
      time += 0.02
      next = Figure.performing(performance, trip, time)
      if next.posture != last.posture { postures.push(next.posture) }

      // Nobody reaches 25 m/s.
      expect next.musician == trip.musician and next.anchor.distance_to(last.anchor) < 0.5
      last = next
    }

    expect postures
      == [:hanging, :tumbling, if trip.outcome is :seated(_) { :playing } else { :dazed }]
    height = if trip.outcome is :seated(cushion) {
      scatter.layout_for(act).cushions()[cushion].y
    } else {
      0.0
    }

    expect last.anchor.y.is_near(height, 1e-9)
  }
}
