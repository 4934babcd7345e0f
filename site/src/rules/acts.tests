import ./bandstand { Outcome }
import ./performance { Performance }
import ./samples { approved, solution_to }
import ./trip { Trip }

fn trips_of(act: Act, plan: Plan) -> List<Trip> {
  Performance(approved(plan), act.first_layout().cushions()).trips
}

test "every fixed act can be won with three stars, and none by the opening plan" {
  for act in fixed_acts {
    expect act.first_layout().stars(trips_of(act, solution_to(act))) == 3
    expect act.first_layout().stars(trips_of(act, opening_plan)) == 0
  }
}

test "the stars go by how many are seated" {
  var trips = trips_of(:finale, solution_to(:finale)), stars = List<Int>()
  for turn in reverse 2..6 {
    trips[turn].outcome = Outcome.bumped(0)
    stars.push(Act.finale.first_layout().stars(trips))
  }

  expect stars == [1, 1, 0, 0]
}

test "a full bandstand with someone else on the gold cushion gets two stars" {
  var trips = trips_of(:finale, solution_to(:finale))
  (trips[0].musician, trips[1].musician) = (trips[1].musician, trips[0].musician)
  expect Act.finale.first_layout().stars(trips) == 2
}

test "any two misses leave a star, and any three leave none" {
  act = each(fixed_acts)
  miss = each(Outcome.sawdust, Outcome.curtains, Outcome.bumped(act.first_layout().gold_cushion))
  won = trips_of(act, solution_to(act))
  for missing in 0..64 {
    var trips = copy won, misses = 0
    for turn in 0..6 {
      if (missing & (1 << turn)) == 0 { continue }
      trips[turn].outcome = miss
      misses += 1
    }

    expect act.first_layout().stars(trips) == [3, 1, 1, 0, 0, 0, 0][misses]
  }
}

test "every cushion is inside the tent, and clear of the next" {
  tops = each(fixed_acts).first_layout().cushions()
  expect tops.all(top => top.x.abs() + 0.85 < 12.3 and 1.0 <= top.y <= 8.5)
  for i in 1..tops.size { expect tops[i].x - tops[i - 1].x > 2.0 * 0.85 }
}

test "each fixed act has its own cushions, soloist, gold cushion and chalk" {
  layouts = fixed_acts.map(act => act.first_layout())
  expect layouts.map(it => it.cushions().map(top => (top.x, top.y))) == [
    [(-7.5, 2.4), (-5.0, 1.7), (-2.5, 1.0), (2.5, 1.0), (5.0, 1.7), (7.5, 2.4)],
    [(-2.0, 1.0), (1.0, 1.4), (4.0, 2.0), (6.4, 3.2), (8.7, 4.4), (11.0, 5.6)],
    [(-10.5, 6.5), (-7.5, 3.0), (-4.0, 1.0), (4.0, 1.0), (7.5, 3.0), (10.5, 6.5)],
    [(-11.0, 2.5), (-8.6, 6.0), (-5.6, 1.2), (4.6, 1.2), (7.6, 5.0), (10.6, 7.5)],
    [(-10.8, 7.0), (-8.2, 4.0), (-5.4, 1.2), (5.4, 1.2), (8.0, 8.5), (10.8, 4.0)],
  ]
  expect layouts.map(it => "{it.soloist.nickname} {it.gold_cushion} {it.chalk}")
    == ["Pip 0 100", "Tito 5 80", "Ada 0 70", "Dot 5 60", "Bruno 4 50"]
}
