import ./balance
import ./bandstand { Outcome }
import ./performance { Performance }

fn trips_of(act: Act, plan: Plan) -> List<Trip> {
  Performance(balance.approve(plan) else panic("she refused it"), act.cushions()).trips
}

test "every act can be won with three stars, and none by the opening plan" {
  for act in Act.all {
    expect act.stars(trips_of(act, act.solution())) == 3
    expect act.stars(trips_of(act, opening_plan)) == 0
  }
}

test "the stars go by how many are seated" {
  var trips = trips_of(:finale, Act.finale.solution()), stars = List<Int>()
  for turn in reverse 2..6 {
    trips[turn].outcome = Outcome.bumped(0)
    stars.push(Act.finale.stars(trips))
  }

  expect stars == [1, 1, 0, 0]
}

test "a full bandstand with someone else on the gold cushion gets two stars" {
  var trips = trips_of(:finale, Act.finale.solution())
  (trips[0].musician, trips[1].musician) = (trips[1].musician, trips[0].musician)
  expect Act.finale.stars(trips) == 2
}

test "any two misses leave a star, and any three leave none" {
  act = each(Act.all)
  miss = each(Outcome.sawdust, Outcome.curtains, Outcome.bumped(act.solo_cushion))
  won = trips_of(act, act.solution())
  for missing in 0..64 {
    var trips = copy won, misses = 0
    for turn in 0..6 {
      if (missing & (1 << turn)) == 0 { continue }
      trips[turn].outcome = miss
      misses += 1
    }

    expect act.stars(trips) == [3, 1, 1, 0, 0, 0, 0][misses]
  }
}

test "every cushion is inside the tent, and clear of the next" {
  tops = each(Act.all).cushions()
  expect tops.all(top => top.x.abs() + 0.85 < 12.3 and 1.0 <= top.y <= 8.5)
  for i in 1..tops.size { expect tops[i].x - tops[i - 1].x > 2.0 * 0.85 }
}
