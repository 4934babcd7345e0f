import ./acts { Act }
import ./flight { Flight }
import ./samples { Scatter, Shuffle, rehearsal_show, steady_plan, two_star_marks, winning_marks }

expect refusal_reason(steady_plan(), Refusal { gone: 0, lean: 395, limit: 320 })
  == "With everyone aboard, the pole leans 395 kg·m right. At 20 rpm, Olga's limit is 320."

expect refusal_reason(steady_plan(), Refusal { gone: 2, lean: -345, limit: 320 })
  == "Once Pip lets go, the pole leans 345 kg·m left. At 20 rpm, Olga's limit is 320."

test "a refusal names the first departure that's too much, with the right figures" (
  shuffle: Shuffle,
) {
  drawn = shuffle.plan()
  most = 720 - 20 * drawn.spin
  pulls = drawn.order.musicians.map(
    it => it.kilograms * [-7, -5, -3, 3, 5, 7][drawn.seating.slot_of(it)] / 2
  )
  var total = pulls.sum(), moment = "With everyone aboard"
  for turn, musician in drawn.order.musicians {
    if total.abs() > most { break }
    total -= pulls[turn]
    moment = "Once {musician.nickname} lets go"
  }

  said = balance.find_refusal(drawn).map(refusal => refusal_reason(drawn, refusal))
  if total == 0 {
    expect said is none
  } else {
    side = if total > 0 { "right" } else { "left" }
    expect said
      == "{moment}, the pole leans {total.abs()} kg·m {side}. At {drawn.spin} rpm, Olga's limit is {most}."
  }
}

// He passes (4, 14.7) after a second, and reaches the floor at x = 8.
const pip = Trip {
  musician: :piccolo,
  flight: Flight { since: 0.0, start: Vector(0.0, 19.6), velocity: Vector(4.0, 0.0) },
  touched: 2.0,
  outcome: :sawdust,
}

const bruno = Trip { ..pip, musician: :tuba, outcome: :seated(1) }

test "a miss is measured from the edge of the nearest cushion that's empty" {
  cushions = [Vector(1.0, 14.7), Vector(4.86, 14.7)]
  expect landing(pip, [pip], cushions) == "came down 0.1 m short of cushion B, and passed under it"
  expect landing(pip, [pip, bruno], cushions) == "fell 2.2 m right of cushion A"
}

test "to reach the floor just at a cushion's edge is to pass under it" {
  (way, side) = each((1.0, "left"), (-1.0, "right"))

  // This is 4 m from the middle at the cushion's height, and just at the middle on the floor.
  flight = Flight { since: 0.0, start: Vector(-8.0 * way, 19.6), velocity: Vector(4.0 * way, 0.0) }
  trip = Trip { ..pip, flight }
  expect landing(trip, [trip], [Vector(0.85 * way, 14.7)])
    == "came down 4.0 m short of cushion A, and passed under it"
  expect landing(trip, [trip], [Vector(0.851 * way, 14.7)]) == "fell 4.1 m {side} of cushion A"
}

expect landing(pip, [pip], [Vector(3.0, 21.0)]) == "flew too low for cushion A"
expect landing(bruno, [bruno], []) == "sat on cushion B"
expect landing(Trip { ..pip, outcome: :bumped(1) }, [bruno], []) == "bounced off Bruno on cushion B"

expect landing(Trip { ..pip, outcome: :curtains }, [], []) == "sailed into the curtains"

fn cushion_named(letter: Str) -> Int { "ABCDEF".find(letter[0]) else panic("that's no cushion") }

fn is_caught(flight: Flight, top: Vector) -> Bool {
  time = flight.time_down_to(top.y) else return false
  (flight.position_at(time).x - top.x).abs() <= 0.85
}

// Moving the cushion that far, left or right, would have made the catch, and 0.1 m less wouldn't.
fn expect_miss_by(figure: Str, way: F64, flight: Flight, top: Vector) {
  meters = figure.to_float() else panic("that's no distance")
  expect meters > 0.0 and is_caught(flight, top.plus(Vector(way * meters, 0.0)))
  expect not is_caught(flight, top.plus(Vector(way * (meters - 0.1), 0.0)))
}

test "the words for a landing are true of it, in any act" (shuffle: Shuffle, scatter: Scatter) {
  act = each(Act.all)
  var show = Show(act, scatter.layout_for(act), shuffle.accepted())
  show.skip_to_bandstand()
  (trips, tops) = (show.performance.trips, show.layout.cushions())
  for trip in trips {
    (said, rest) = (whereabouts(show, trip), trip.position_at(show.time))
    match said.words().list() {
      ["sat", "on", "cushion", letter] => expect trip.outcome == :seated(cushion_named(letter))
      ["sailed", "into", "the", "curtains"] => expect trip.outcome == :curtains
      ["bounced", "off", name, "on", "cushion", letter] => {
        cushion = cushion_named(letter)
        expect trip.outcome == :bumped(cushion)
        expect trips.any(
          other => other.musician.nickname == name and other.outcome == :seated(cushion)
        )
      }
      ["flew", "too", "low", "for", "cushion", letter] => {
        cushion = cushion_named(letter)
        expect trip.outcome == :sawdust and trips.all(other => other.outcome != :seated(cushion))
        expect trip.path(trip.touched).all(point => point.y <= tops[cushion].y)
      }
      ["fell", figure, "m", side, "of", "cushion", letter] => {
        cushion = cushion_named(letter)
        expect trip.outcome == :sawdust and trips.all(other => other.outcome != :seated(cushion))
        way = if side == "left" { -1.0 } else { 1.0 }
        expect_miss_by(figure, way, trip.flight, tops[cushion])

        // They're seen to lie on that side of it.
        expect (rest.x - tops[cushion].x) * way > 0.85
      }
      ["came", "down", figure, "m", "short", "of", "cushion", letter, ..] => {
        cushion = cushion_named(letter)
        expect said.ends_with(", and passed under it")
        expect trip.outcome == :sawdust and trips.all(other => other.outcome != :seated(cushion))

        // To be short is to be on the side that they came from, and that's not where they lie.
        way = if trip.flight.velocity.x > 0.0 { -1.0 } else { 1.0 }
        expect_miss_by(figure, way, trip.flight, tops[cushion])
        expect (rest.x - tops[cushion].x) * way <= 0.85
      }
      else => panic("nobody is known to have {said}")
    }
  }
}

test "each count of stars has its own verdict" {
  (marks, said) = each(
    (acts.opening_plan.marks, "The crowd thinks that you're the clowns. Seat four for a star."),
    ([103, 86, 221, 264, 67, 180], "That's most of a band! Seat all six for a second star."),
    (two_star_marks, "A full bandstand! For the third star, give Pip the gold cushion."),
    (winning_marks, "A full bandstand, and Pip has the solo. The crowd is on its feet!"),
  )
  expect verdict(rehearsal_show(Plan { ..acts.opening_plan, marks })) == said
}
