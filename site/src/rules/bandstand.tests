// This is 14.7 m up after a second, and on the floor after two.
fn thrown_at(speed: F64) -> Flight {
  Flight { since: 0.0, start: Vector(0.0, 19.6), velocity: Vector(speed, 0.0) }
}

test "a cushion catches as far as its edge, and no farther" {
  cushions = [Vector(-9.0, 1.0), Vector(4.0, 14.7)]
  targets = [3.14, 3.16, 4.84, 4.86].map(speed => first_touch(thrown_at(speed), cushions).target)
  expect targets == [:floor, :cushion(1), :cushion(1), :floor]
}

test "of two cushions on the way, the higher one catches" {
  expect first_touch(thrown_at(4.0), [Vector(4.0, 14.7), Vector(8.0, 0.5)]).target == :cushion(0)
  expect first_touch(thrown_at(4.0), [Vector(8.0, 0.5), Vector(4.0, 14.7)]).target == :cushion(1)
}

test "either wall stops a flight" {
  expect first_touch(thrown_at(each(12.3, -12.3)), []) == Touch { time: 1.0, target: :wall }
}

fn race(times: [F64]) -> List<Outcome> {
  touches = times.map(time => Touch { time, target: :cushion(4) })
  List.filled_by(times.size, turn => outcome(touches, turn))
}

expect race([3.0, 2.0, 4.0]) == [:bumped(4), :seated(4), :bumped(4)]
expect race([2.0, 2.0]) == [:seated(4), :bumped(4)]

// The proof that a flight is noticed at a cushion's height stops a centimeter above it.
test "a flight that only just clears a cushion is caught, and one that only just fails isn't" {
  // This peaks at (4, 9.9).
  lob = Flight { since: 10.0, start: Vector(1.0, 5.0), velocity: Vector(3.0, 9.8) }
  margin = each(0.01, 1e-3, 1e-6, 1e-12)
  expect first_touch(lob, [Vector(4.0, 9.9 - margin)]).target == :cushion(0)
  expect first_touch(lob, [Vector(4.0, 9.9 + margin)]).target == :floor
}
