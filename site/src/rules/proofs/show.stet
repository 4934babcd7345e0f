part of show

pub type FrameSeconds = F64 where 0.001 <= it <= 1.0

// A show that's left alone comes to an end, however uneven its frames are. Nothing calls this.
pub fn run_unattended(
  act: Act,
  layout: Layout,
  approved: Approved,
  frames: [FrameSeconds],
) -> Show {
  proved require frames.size >= 9 * frames_a_scene
  claim result.scene == :over

  var show = Show(act, layout, approved)
  spec var ticks = 0
  for i, seconds in frames {
    // There are at most nine scenes, and each has an end.
    invariant show.replays_all_land() and 1 <= show.running_order().size <= 9

    // Each of this scene's frames has moved the clock toward that end.
    invariant 0 <= ticks < frames_a_scene and (show.scene == :over or has_run_for(show.time, ticks))
    invariant show.scene == :over or i <= (9 - show.running_order().size) * frames_a_scene + ticks

    spec before = show
    show.advance(seconds)
    proof before.gains_on_its_end(seconds, ticks)
    spec ticks = if before.scene == :over or before.ends_scene(seconds) { 0 } else { ticks + 1 }
  }

  show
}

// This is far more than any scene takes. It only has to be finite.
const frames_a_scene = 1_200_000

spec fn has_run_for(time: F64, ticks: Int) -> Bool {
  opaque

  0 <= ticks <= frames_a_scene and -1.0 + 0.0003 * F64(ticks) <= time <= 350.0
}

spec fn Show.replays_all_land(self) -> Bool {
  (if @scene is :replay(trip) { trip.flies_and_lands() })
    and every trip in @replays_to_come { trip.flies_and_lands() }
}

proof fn Show.gains_on_its_end(self, seconds: FrameSeconds, ticks: Int) {
  require @replays_all_land() and 0 <= ticks < frames_a_scene
  require @scene == :over or has_run_for(@time, ticks)
  claim if @scene != :over and not @ends_scene(seconds) {
    has_run_for(@time_after(seconds), ticks + 1) and ticks + 1 < frames_a_scene
  }

  if @scene == :over or @ends_scene(seconds) { return }
  prove -1.0 <= @time <= 350.0
  prove @scene_end() is some(end) and end <= 350.0
  prove @time + 0.00035 <= @time_after(seconds)
  clock_ticks(@time, @time_after(seconds), ticks)
}

proof fn clock_ticks(before: F64, after: F64, ticks: Int) {
  require 0 <= ticks < frames_a_scene and has_run_for(before, ticks)
  require -1.0 <= before <= 350.0 and before + 0.00035 <= after <= 350.0
  claim has_run_for(after, ticks + 1) and ticks + 1 < frames_a_scene
}
