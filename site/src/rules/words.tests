import ./flight { Flight }
import ./samples { steady_plan }

expect refusal_reason(steady_plan(), Refusal { gone: 0, lean: 395, limit: 320 })
  == "With everyone aboard, the pole leans 395 kg·m right. At 20 rpm, Olga's limit is 320."

expect refusal_reason(steady_plan(), Refusal { gone: 2, lean: -345, limit: 320 })
  == "Once Pip lets go, the pole leans 345 kg·m left. At 20 rpm, Olga's limit is 320."

// He passes (4, 14.7) after a second, and reaches the floor at x = 8.
const pip = Trip {
  musician: :piccolo,
  flight: Flight { since: 0.0, start: Vector(0.0, 19.6), velocity: Vector(4.0, 0.0) },
  touched: 2.0,
  outcome: :sawdust,
}

const bruno = Trip { ..pip, musician: :tuba, outcome: :seated(1) }

test "a miss is measured from the edge of the nearest cushion that's empty" {
  cushions = [Vector(1.0, 14.7), Vector(4.86, 14.7)]
  expect landing(pip, [pip], cushions) == "fell 0.1 m left of cushion B"
  expect landing(pip, [pip, bruno], cushions) == "fell 2.2 m right of cushion A"
}

expect landing(pip, [pip], [Vector(3.0, 21.0)]) == "flew too low for cushion A"
expect landing(bruno, [bruno], []) == "sat on cushion B"
expect landing(Trip { ..pip, outcome: :bumped(1) }, [bruno], []) == "bounced off Bruno on cushion B"
