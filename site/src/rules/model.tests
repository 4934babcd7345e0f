// A slow, plain model of a whole act, written from README.md. It shares no physics with the rules:
// it turns loose weights a degree at a time, and finds each landing by halving the time.
import math { tau }
import ./acts { Act }
import ./band { Musician }
import ./bandstand { Outcome }
import ./performance { Performance }
import ./plan { Plan }
import ./samples { Scatter, Shuffle }
import ./vector { Vector }

data Weight { rider: Musician?, kilograms: F64, at: Vector }
data Throw { time: F64, from: Vector, velocity: Vector }
data Arrival { time: F64, outcome: Outcome }

const one_degree = tau / 360.0

// The bare pole is 240 kg, with a moment of inertia of 1900.
fn loaded_pole(plan: Plan) -> List<Weight> {
  bell = (1900.0 / 240.0).sqrt()
  var weights = [-bell, bell].map(x => Weight { rider: none, kilograms: 120.0, at: Vector(x, 8.0) })
  for seat, x in [-3.5, -2.5, -1.5, 1.5, 2.5, 3.5] {
    rider = plan.seating.musicians[seat]
    weights.push(Weight { rider, kilograms: F64(rider.kilograms), at: Vector(x, 8.0) })
  }

  weights
}

fn center_of(weights: [Weight]) -> Vector {
  moments =
    Vector(weights.sum(it => it.kilograms * it.at.x), weights.sum(it => it.kilograms * it.at.y))
  moments.times(1.0 / weights.sum(it => it.kilograms))
}

fn inertia_of(weights: [Weight]) -> F64 {
  weights.sum(it => it.kilograms * it.at.distance_to(center_of(weights)).powi(2))
}

fn turn_clockwise(edit weights: List<Weight>, radians: F64) {
  (center, sine, cosine) = (center_of(weights), radians.sin(), radians.cos())
  for edit weight in weights {
    arm = weight.at.minus(center)
    weight.at = center.plus(Vector(arm.x * cosine + arm.y * sine, arm.y * cosine - arm.x * sine))
  }
}

fn is_at_mark(arm: Vector, mark: Int) -> Bool {
  ((-arm.y).atan2(arm.x) / one_degree).round().to_int_clamped(-180, 180).floor_mod(360) == mark
}

fn throws(plan: Plan) -> List<Throw> {
  var weights = loaded_pole(plan), made = List<Throw>()
  starting_rate = F64(plan.spin) * tau / 60.0
  energy = inertia_of(weights) * starting_rate.powi(2) / 2.0

  // The wind-up is a third of a turn, at half the starting spin on average.
  turn_clockwise(edit weights, tau / 3.0)
  var time = (tau / 3.0) / (starting_rate / 2.0)
  for musician in plan.order.musicians {
    (center, rate) = (center_of(weights), (2.0 * energy / inertia_of(weights)).sqrt())
    own = weights.find_where(it => it.rider == musician) else panic("nobody leaves twice")
    loop {
      turn_clockwise(edit weights, one_degree)
      time += one_degree / rate
      if is_at_mark(weights[own].at.minus(center), plan.marks[Int(musician)]) { break }
    }

    from = weights.remove(own).at
    arm = from.minus(center)
    made.push(Throw { time, from, velocity: Vector(arm.y * rate, -arm.x * rate) })
  }

  made
}

fn Throw.after(self, seconds: F64) -> Vector {
  Vector(@from.x + @velocity.x * seconds, @from.y + (@velocity.y - 4.9 * seconds) * seconds)
}

// When a condition turns true for good, or a minute if it doesn't.
fn first_time(earliest: F64, has_happened: fn(F64) -> Bool) -> F64 {
  var low = earliest, high = 60.0
  for _ in 0..60 {
    middle = (low + high) / 2.0
    if has_happened(middle) { high = middle } else { low = middle }
  }

  high
}

// How a throw would end if every cushion were empty.
fn Throw.arrival(self, cushions: [Vector]) -> Arrival {
  peak = max(0.0, @velocity.y / 9.8)
  var met: List<Arrival> = [
    Arrival { time: @time + first_time(peak, t => @after(t).y <= 0.0), outcome: :sawdust },
    Arrival { time: @time + first_time(0.0, t => @after(t).x.abs() >= 12.3), outcome: :curtains },
  ]

  for index, top in cushions {
    seconds = first_time(peak, t => @after(t).y <= top.y)
    if @after(peak).y >= top.y and (@after(seconds).x - top.x).abs() <= 0.85 {
      met.push(Arrival { time: @time + seconds, outcome: :seated(index) })
    }
  }

  met.sorted_by(it => it.time)[0]
}

fn arrivals(made: [Throw], cushions: [Vector]) -> List<Arrival> {
  var ends = made.map(it => it.arrival(cushions)), taken = Set<Int>()
  by_time = List.filled_by(ends.size, turn => turn).sorted_by(turn => ends[turn].time)
  for turn in by_time {
    :seated(cushion) = ends[turn].outcome else continue
    if taken.has(cushion) { ends[turn].outcome = :bumped(cushion) }
    taken.add(cushion)
  }

  ends
}

test "every act goes as the plain model says" (shuffle: Shuffle, scatter: Scatter) {
  approved = shuffle.accepted()
  made = throws(approved.plan)
  for act in Act.all {
    ends = arrivals(made, scatter.layout_for(act).cushions())
    for turn, trip in Performance(approved, scatter.layout_for(act).cushions()).trips {
      expect trip.flight.since.is_near(made[turn].time, 1e-9)
      expect trip.flight.start.distance_to(made[turn].from) < 1e-9
      expect trip.flight.velocity.distance_to(made[turn].velocity) < 1e-9
      expect trip.outcome == ends[turn].outcome and trip.touched.is_near(ends[turn].time, 1e-6)
    }
  }
}
