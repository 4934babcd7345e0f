import json
import ./acts { opening_plan }
import ./layout { Spot }
import ./plan { Plan, Spin }
import ./progress { Setup }
import ./rescue { Rescue }
import ./samples { moved, second_wide_plan, wide_layout, wide_plan }
import ./win { Win }

type Choice = Int where 0 <= it < 3
type Deed = spin(Spin) | rearrange(Choice) | perform(layout: Choice, plan: Choice)

// Each is a touch-up of the others.
fn layouts() -> List<Layout> {
  [-98, -97, -96].map(x => moved(wide_layout(), 0, Spot(x, 24)))
}

// The last two win each of those layouts.
fn plans() -> List<Plan> { [opening_plan, wide_plan(), second_wide_plan()] }

fn carry_out(edit saved: Progress, act: Act, deed: Deed, now: Moment) {
  (before, setup) = (copy saved, saved.setup(act))
  match deed {
    :spin(spin) => saved.revise(act, setup, Setup { ..setup, plan: Plan { ..setup.plan, spin } })
    :rearrange(choice) if act == :guest =>
      saved.invite(Win.of(layouts()[choice], wide_plan()) else panic("that plan wins"))
    :rearrange(choice) => {
      saved.revise(act, setup, Setup { ..setup, layout: layouts()[choice] })
      if act == :own { saved.touch_up(setup.layout, layouts()[choice]) }
    }
    :perform(layout, plan) => saved.award(act, layouts()[layout], plans()[plan])
  }

  date_changes(edit saved, before, now)
}

fn invited() -> Progress {
  var saved = Progress {}
  carry_out(edit saved, :guest, :rearrange(0), Moment.epoch())
  saved
}

// After its deed, a window hears of another's save. It may be its own, which is no news.
data Turn { window: Choice, deed: Deed, hears: Choice, second: u8 }

test "windows that each keep to an act end as one would have, whatever they hear and the clock says" (
  turns: [Turn; 12],
) {
  var windows = List.filled(3, invited()), alone = invited()
  for turn in turns {
    (act, now) = ([Act.rehearsal, :own, :guest][turn.window], Moment.from_seconds(turn.second))
    carry_out(edit windows[turn.window], act, turn.deed, now)
    carry_out(edit alone, act, turn.deed, now)
    heard = copy windows[turn.hears]
    merge(edit windows[turn.window], heard)
  }

  for window in windows {
    var merged = copy window
    for other in windows { merge(edit merged, other) }
    expect Act.all.all(act => merged.setup(act) == alone.setup(act))
    expect Act.all.all(act => merged.stars(act) == alone.stars(act))
    expect merged.own_stars == alone.own_stars and merged.guest_stars == alone.guest_stars
    expect Rescue.of(json.encode(merged)) == Rescue { progress: merged, losses: [] }
  }
}

test "windows that change the same act stop answering each other" (
  act: Act,
  ours: [Deed; 3],
  theirs: [Deed; 3],
) {
  var one = invited(), other = invited()
  for deed in ours { carry_out(edit one, act, deed, Moment.epoch()) }
  for deed in theirs { carry_out(edit other, act, deed, Moment.epoch()) }
  merge(edit one, other)
  answer = copy one
  merge(edit one, other)
  expect one == answer
}

test "one window's layout and win outlast another's plan and worse show in the same act" {
  var one = Progress {}, other = Progress {}
  carry_out(edit one, :own, :rearrange(1), Moment.from_seconds(1))
  carry_out(edit one, :own, :perform(1, 1), Moment.from_seconds(2))
  carry_out(edit other, :own, :perform(1, 0), Moment.from_seconds(3))
  carry_out(edit other, :own, :spin(16), Moment.from_seconds(4))
  var (saved, erased) = each((one, other), (other, one))
  merge(edit saved, erased)
  expect saved.own_layout == layouts()[1] and saved.plan(:own).spin == 16
  expect saved.known_win(:own, layouts()[1])?.plan == wide_plan()
}
