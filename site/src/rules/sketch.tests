import ./acts { Act, opening_plan }
import ./samples { Scatter, Shuffle }

fn crossed_out(layout: Layout, plan: Plan) -> List<Text> {
  drawn = sketches(layout, plan)
  drawn.filter(it => it.is_crossed_out(drawn)).map(it => it.trip.musician.nickname)
}

test "Bruno is crossed out for reaching E after Dot, unless the chalk stops short of it" {
  var rehearsal = Act.rehearsal.first_layout()
  expect crossed_out(rehearsal, opening_plan) == ["Bruno"]
  rehearsal.chalk = 50
  expect crossed_out(rehearsal, opening_plan).is_empty()
}

test "with all the chalk, just those who will bounce off a sitter are crossed out" (
  scatter: Scatter,
  shuffle: Shuffle,
) {
  drawn = sketches(Scatter { ..scatter, chalk_tenths: 10 }.layout(), shuffle.plan())
  for one in drawn {
    expect one.is_crossed_out(drawn) == (one.trip.outcome is :bumped(_))
  }
}

test "of the sketches whose tips are on one cushion, just the earliest is spared" (
  scatter: Scatter,
  shuffle: Shuffle,
) {
  drawn = sketches(scatter.layout(), shuffle.plan())
  var late = List<Sketch>()
  for top in scatter.layout().cushions() {
    arrivals = drawn.sorted_by(it => it.until).filter(it => {
      from_top = it.trip.position_at(it.until).minus(top)
      from_top.x.abs() <= 0.85 and from_top.y.abs() < 1e-7
    })

    if arrivals.size > 1 { late.extend(arrivals[1..]) }
  }

  for one in drawn { expect one.is_crossed_out(drawn) == late.has(one) }
}
