import ./plan { Plan }

fn rehearse(plan: Plan) -> Show {
  Show(:rehearsal, balance.approve(plan) else panic("it's balanced"))
}

// Lets a show run for a minute, and lists its scenes.
fn watch(take show: Show) -> List<Text> {
  var seen = List<Text>()
  for _ in 0..600 {
    name: Str = match show.scene {
      :flying => "flying"
      :bandstand => "bandstand"
      :replay(trip) => trip.musician.nickname
      :over => "over"
    }

    if seen.last() != name { seen.push(name) }
    show.advance(0.1)
  }

  seen
}

expect watch(rehearse(acts.opening_plan))
  == ["flying", "bandstand", "Pip", "Ada", "Tito", "Bruno", "over"]

expect watch(rehearse(Act.rehearsal.solution())) == ["flying", "bandstand", "over"]

test "a replay that's asked for is slow, and is the only one" {
  var show = rehearse(acts.opening_plan)
  show.skip_to_bandstand()
  ada = show.performance.trips[2]
  show.replay(ada)
  expect ada.place_at(show.time) == :on_pole
  before = show.time
  show.advance(1.0)
  expect (show.time - before).is_near(0.4, 1e-9)
  expect watch(show) == ["Ada", "over"]
}
