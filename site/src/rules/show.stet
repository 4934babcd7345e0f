// The running of a show, which goes by itself from the act to the band's tune.
import ./acts { Act, Stars }
import ./balance { Approved }
import ./performance { Performance }

// The band gets its breath back, and then plays a tune of sixteen beats.
const breath_seconds = 0.7
pub const beat_seconds = 0.3
const tune_seconds = 16.0 * beat_seconds

pub type Scene = flying | bandstand | over

// `time` is the moment of the performance that's on the screen.
pub type Show {
  pub readonly act: Act,
  pub readonly performance: Performance,
  pub readonly scene: Scene,
  pub readonly time: F64,
}

pub fn Show.new(act: Act, approved: Approved) -> Show {
  Show { act, performance: Performance(approved, act.cushions()), scene: :flying, time: 0.0 }
}

pub fn Show.advance(edit self, seconds: F64) {
  claim identical(@performance, old @performance)

  match @scene {
    :flying => {
      @time += seconds
      if @time >= @tune_start() { @skip_to_bandstand() }
    }
    :bandstand => {
      @time += seconds
      if @time >= @tune_end() { @scene = :over }
    }
    :over => {}
  }
}

pub fn Show.skip_to_bandstand(edit self) {
  @scene = :bandstand
  @time = @tune_start()
}

pub fn Show.stars(self) -> Stars { @act.stars(@performance.trips) }

pub fn Show.tune_start(self) -> F64 { @performance.last_landing() + breath_seconds }

fn Show.tune_end(self) -> F64 { @tune_start() + tune_seconds }
