// The show that's on, if there is one.
import ./archive
import ./draft
import ./planner
import ../rules/acts { Act }
import ../rules/balance
import ../rules/show { Show }
import ../rules/trip { Trip }
import ../sound/score
import ../sound/speaker

// A hidden window gets no frames, and shouldn't miss the act when it comes back.
const longest_frame_seconds = 0.25

pub var showing: Show? = none

var last_finished: Show? = none

// The flights of the latest finished try at this act, which help with aiming the next. In another
// layout, they'd end on cushions that aren't there.
pub live last_try: List<Trip> = match @last_finished {
  some(show) if show.layout == draft.layout => show.performance.trips
  else => []
}

pub live is_on = @showing is not none
live is_moving = @showing is some(show) and show.scene != :over

task play {
  run while @is_moving

  var last_frame = await Window.next_frame()
  loop {
    now = await Window.next_frame()
    seconds = min((now - last_frame) / 1000.0, longest_frame_seconds)
    last_frame = now
    direct(it => it.advance(seconds))
  }
}

// Damage to the save can take Guest Act off the bill while it's open.
task leave_lost_act {
  run while not planner.bill.has(planner.act)

  draft.cancel()
  go_to(:rehearsal)
}

pub fn start() {
  draft.settle()
  approved = balance.approve(draft.plan) else return
  speaker.wake()
  @showing = Show(planner.act, draft.layout, approved)
}

pub fn skip() { direct(it => it.skip_to_bandstand()) }

pub fn replay(trip: Trip) { direct(it => it.replay(trip)) }

pub fn leave() { @showing = none }

// Ends whatever is under way in this act, before another is opened.
pub fn clear_stage() {
  leave()
  @last_finished = none
  draft.settle()
}

pub fn go_to(act: Act) {
  if act == planner.act { return }
  clear_stage()
  planner.open(act)
}

// Moves the show on with its sounds, and notes its result as soon as it has one.
fn direct(step: fn(edit Show)) {
  before = @showing else return
  var after = before
  step(edit after)
  if after.has_result() and not before.has_result() {
    @last_finished = after
    award(after)
  }

  speaker.play(score.between(before, after), before.time)
  @showing = after
}

// Stars are only earned by a show that has its result, and go to that show's act and layout.
fn award(show: Show) {
  proved require show.has_result()

  archive.change(it => it.award(show.act, show.layout, show.performance.plan()))
}
