// The running of a show, which goes by itself from the act to the band's tune, and then through a
// slow replay of each miss.
import ./acts { Act }
import ./balance { Approved }
import ./layout { Layout, Stars }
import ./performance { Performance }
import ./trip { Trip }
import ./win { stars_earned }

part proofs/show

// The band gets its breath back, and then plays a tune of sixteen beats.
pub const breath_seconds = 0.7
pub const beat_seconds = 0.3
const tune_seconds = 16.0 * beat_seconds

const replay_speed = 0.4

// A replay runs from this long before the release to this long after the landing.
pub const replay_margin = 0.45

pub type Scene = flying | bandstand | replay(Trip) | over

// `time` is the moment of the performance that's on the screen, so a replay winds it back.
pub type Show {
  pub readonly act: Act,
  pub readonly layout: Layout,
  pub readonly performance: Performance,
  pub readonly scene: Scene = :flying,
  pub readonly time: F64 = 0.0,
  replays_to_come: List<Trip> = [],
}
  claim identical(@performance.cushions, @layout.cushions())
  claim if @act.is_fixed { @layout == @act.first_layout() }
  claim shows_what_is_recorded(@layout, @performance)
  // Playing, skipping and replaying never change how the act went.
  claim every method {
    @act == old @act and @layout == old @layout and identical(@performance, old @performance)
  }

// The stars that a show displays are the ones that are recorded for its layout and plan.
spec fn shows_what_is_recorded(layout: Layout, performance: Performance) -> Bool {
  opaque

  if stars_earned(layout, performance.plan()) returns earned {
    earned == layout.stars(performance.trips)
  }
}

// The scene that's on, and then those still to come.
spec fn Show.running_order(self) -> [Scene] {
  match @scene {
    :flying => [Scene.flying] + from_the_bandstand(@performance.trips)
    :bandstand | :replay(_) => [@scene] + replays(@replays_to_come) + [Scene.over]
    :over => [Scene.over]
  }
}

spec fn from_the_bandstand(trips: [Trip]) -> [Scene] {
  [Scene.bandstand] + replays(trips.filter(trip => trip.outcome is not :seated(_))) + [Scene.over]
}

spec fn replays(trips: [Trip]) -> [Scene] { trips.map(trip => Scene.replay(trip)) }

pub fn Show.new(act: Act, layout: Layout, approved: Approved) -> Show {
  require not act.is_fixed or layout == act.first_layout()
  claim result.act == act and result.layout == layout
  claim identical(result.performance.plan(), approved.plan)
  claim result.time == 0.0
  claim identical(
    result.running_order(),
    [Scene.flying] + from_the_bandstand(result.performance.trips),
  )

  Show { act, layout, performance: Performance(approved, layout.cushions()) }
}

// A replay runs at two fifths of the speed.
spec fn Show.time_after(self, seconds: F64) -> F64 {
  match @scene {
    :flying | :bandstand => @time + seconds
    :replay(_) => @time + seconds * 0.4
    :over => @time
  }
}

spec fn Show.scene_end(self) -> F64? {
  match @scene {
    :flying => @tune_start()
    :bandstand => @tune_end()
    :replay(trip) => trip.landing_time() + replay_margin
    :over => none
  }
}

spec fn Show.ends_scene(self, seconds: F64) -> Bool {
  @scene_end() is some(end) and @time_after(seconds) >= end
}

spec fn Show.is_wound_back(self) -> Bool {
  if @scene is :replay(trip) and trip.flies_and_lands() { trip.place_at(@time) == :on_pole }
}

pub fn Show.advance(edit self, seconds: F64) {
  // A replay begins with its musician on the pole, and goes on until they've landed.
  claim if (old self).ends_scene(seconds) {
    @is_wound_back()
      and if old @scene is :replay(trip) and trip.flies_and_lands() {
        trip.place_at((old self).time_after(seconds)) == :landed
      }
  }

  claim if (old self).replays_all_land() {
    @replays_all_land() and if (old self).ends_scene(seconds) { -1.0 <= @time <= 350.0 }
  }

  // A frame stays in its scene or goes on to the next, so none is skipped, added or repeated.
  claim if (old self).ends_scene(seconds) {
    identical(@running_order(), (old self).running_order()[1..])
  } else {
    identical(@running_order(), (old self).running_order())
      and identical(@time, (old self).time_after(seconds))
  }

  match @scene {
    :flying => {
      @time += seconds
      if @time >= @tune_start() { @skip_to_bandstand() }
    }
    :bandstand => {
      @time += seconds
      if @time >= @tune_end() { @start_next_replay() }
    }
    :replay(trip) => {
      @time += seconds * replay_speed
      if @time >= trip.landing_time() + replay_margin { @start_next_replay() }
    }
    :over => {}
  }
}

pub fn Show.skip_to_bandstand(edit self) {
  claim identical(@running_order(), from_the_bandstand(@performance.trips))

  @scene = :bandstand
  @time = @tune_start()
  @replays_to_come = @performance.misses()
}

// Replays just this trip, in place of whatever was still to come.
pub fn Show.replay(edit self, trip: Trip) {
  claim identical(@running_order(), [Scene.replay(trip), Scene.over])
  claim @is_wound_back()

  @replays_to_come = [trip]
  @start_next_replay()
}

fn Show.start_next_replay(edit self) {
  claim if (old self).replays_all_land() { @replays_all_land() and -1.0 <= @time <= 350.0 }

  if @replays_to_come.is_empty() {
    @scene = :over
    @time = @tune_end()
  } else {
    trip = @replays_to_come.remove(0)
    @scene = :replay(trip)
    @time = trip.flight.since - replay_margin
  }
}

pub fn Show.has_result(self) -> Bool {
  // The result comes just as the last one lands, and stays up for the later scenes.
  claim if @scene != :flying {
    result
  } else if not @time.is_nan() {
    result == every trip in @performance.trips { trip.place_at(@time) == :landed }
  }

  @scene != :flying or @time >= @performance.last_landing()
}

pub fn Show.stars(self) -> Stars { @layout.stars(@performance.trips) }

pub fn Show.tune_start(self) -> F64 {
  claim 0.0 < @performance.last_landing() < result <= 342.0

  @performance.last_landing() + breath_seconds
}

fn Show.tune_end(self) -> F64 {
  claim 0.0 < @tune_start() < result <= 350.0

  @tune_start() + tune_seconds
}
