import ./band { Slot }
import ./samples { Shuffle, rehearsal_show, solution_to }
import ./trip { Place }

// Lets a show run for a minute, and lists its scenes.
fn watch(take show: Show) -> List<Text> {
  var seen = List<Text>()
  for _ in 0..600 {
    name: Str = match show.scene {
      :flying => "flying"
      :bandstand => "bandstand"
      :replay(trip) => trip.musician.nickname
      :over => "over"
    }

    if seen.last() != name { seen.push(name) }
    show.advance(0.1)
  }

  seen
}

expect watch(rehearsal_show(acts.opening_plan))
  == ["flying", "bandstand", "Pip", "Ada", "Tito", "Bruno", "over"]

expect watch(rehearsal_show(solution_to(:rehearsal))) == ["flying", "bandstand", "over"]

test "a replay that's asked for is slow, and is the only one" {
  var show = rehearsal_show(acts.opening_plan)
  show.skip_to_bandstand()
  ada = show.performance.trips[2]
  show.replay(ada)
  expect ada.place_at(show.time) == :on_pole
  before = show.time
  show.advance(1.0)
  expect (show.time - before).is_near(0.4, 1e-9)
  expect watch(show) == ["Ada", "over"]
}

// The page cuts a frame to a quarter of a second at most.
type Milliseconds = Int where 8 <= it <= 250
type Frames = [Milliseconds; 3]

// What a viewer saw of one scene. `places` is where the subject of a replay was seen.
data Viewing { scene: Scene, seconds: F64 = 0.0, places: List<Place> = [] }

fn sit_through(take show: Show, frames: Frames) -> List<Viewing> {
  var seen = List<Viewing>(), frame = 0
  while show.scene != :over {
    if seen.last()?.scene != show.scene { seen.push(Viewing { scene: show.scene }) }
    edit viewing = seen[seen.size - 1]
    if show.scene is :replay(trip) and viewing.places.last() != trip.place_at(show.time) {
      viewing.places.push(trip.place_at(show.time))
    }

    // The result waits for the last landing, and then stays up.
    has_landed = show.performance.trips.all(trip => trip.place_at(show.time) == :landed)
    expect show.has_result() == (has_landed or show.scene is :replay(_))

    seconds = F64(frames[frame % frames.size]) / 1000.0
    viewing.seconds += seconds
    expect viewing.seconds < 35.0 and seen.size <= 8
    show.advance(seconds)
    frame += 1
  }

  expect show.has_result()
    and show.performance.trips.all(trip => trip.place_at(show.time) == :landed)
  seen
}

test "any show ends by itself, after a whole slow replay of each miss" (
  shuffle: Shuffle,
  act: Act,
  frames: Frames,
) {
  show = Show(act, act.first_layout(), shuffle.accepted())
  missed = show.performance.trips.filter(trip => trip.outcome is :bumped(_) | :sawdust | :curtains)
  seen = sit_through(show, frames)
  expect seen.size == 2 + missed.size and seen[0].scene == :flying and seen[1].scene == :bandstand
  expect 4.79 < seen[1].seconds < 4.81 + 0.25
  for i, trip in missed {
    replay = seen[2 + i]
    expect replay.scene == :replay(trip) and replay.places == [:on_pole, :in_flight, :landed]
    expect -0.01 < replay.seconds - 2.5 * (trip.landing_time() - trip.flight.since + 0.9) < 0.26
  }
}

test "a skip keeps every replay, and asking for one keeps just that one" (
  shuffle: Shuffle,
  act: Act,
  turn: Slot,
) {
  var show = Show(act, act.first_layout(), shuffle.accepted())
  whole = sit_through(show, [250; 3]).map(it => it.scene)
  show.skip_to_bandstand()
  expect sit_through(show, [250; 3]).map(it => it.scene) == whole[1..]
  trip = show.performance.trips[turn]
  show.replay(trip)
  expect sit_through(show, [250; 3]).map(it => it.scene) == [:replay(trip)]
}
