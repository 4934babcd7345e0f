import ./balance
import ./bandstand { Outcome }
import ./performance { Performance }

fn trips_of(act: Act, plan: Plan) -> List<Trip> {
  Performance(balance.approve(plan) else panic("she refused it"), act.cushions()).trips
}

test "every act can be won with three stars, and none by the opening plan" {
  for act in Act.all {
    expect act.stars(trips_of(act, act.solution())) == 3
    expect act.stars(trips_of(act, opening_plan)) == 0
  }
}

test "the stars go by how many are seated" {
  var trips = trips_of(:finale, Act.finale.solution()), stars = List<Int>()
  for turn in reverse 2..6 {
    trips[turn].outcome = Outcome.bumped(0)
    stars.push(Act.finale.stars(trips))
  }

  expect stars == [1, 1, 0, 0]
}

test "a full bandstand with someone else on the gold cushion gets two stars" {
  var trips = trips_of(:finale, Act.finale.solution())
  (trips[0].musician, trips[1].musician) = (trips[1].musician, trips[0].musician)
  expect Act.finale.stars(trips) == 2
}
