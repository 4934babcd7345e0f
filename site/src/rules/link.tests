import ./acts { fixed_acts, opening_plan }
import ./samples { solution_to, wide_layout, wide_plan }

fn wide_parcel() -> Parcel {
  Parcel {
    spots: wide_layout().spots,
    soloist: :piccolo,
    gold_cushion: 0,
    chalk: 100,
    plan: wide_plan(),
  }
}

test "a link gives back the layout and the plan that were shared" {
  act = each(fixed_acts)
  won = Win.of(act.first_layout(), solution_to(act)) else panic("it's the solution")
  expect win_in(fragment_for(won)) == won
}

test "a link that's cut short anywhere can't be read" {
  whole = wrapped(wide_parcel())
  for size in 0..whole.size { expect win_in(whole[..size]) fails Fault.unreadable }
}

test "a forbidden layout is rejected, though the plan would win" {
  var crowded = wide_parcel()
  crowded.spots[4] = Spot(56, 17)
  expect win_in(wrapped(crowded)) fails Fault.forbidden_layout(some(Misplacement {
    cushion: 4,
    reason: :near_cushion(5),
    ..,
  }))

  var far = wide_parcel()
  far.spots[1] = Spot(Int.min_value(), Int.max_value())
  for odd in [
    far,
    Parcel { ..wide_parcel(), chalk: 95 },
    Parcel { ..wide_parcel(), gold_cushion: 6 },
  ] {
    expect win_in(wrapped(odd)) fails Fault.forbidden_layout(_)
  }
}

test "a plan that's refused, or earns under three stars, is rejected" {
  fast = Plan { ..wide_plan(), spin: 28 }
  expect win_in(wrapped(Parcel { ..wide_parcel(), plan: fast })) fails Fault.refused(_, _)
  expect win_in(wrapped(Parcel { ..wide_parcel(), plan: opening_plan })) fails Fault.too_few_stars(
    1
  )
  expect win_in(wrapped(Parcel { ..wide_parcel(), soloist: :tuba })) fails Fault.too_few_stars(2)
}

test "a link with a character changed is rejected, or can still be won" (at: u16, byte: u8) {
  var garbled = wrapped(wide_parcel()).into_bytes()
  garbled[Int(at) % garbled.size] = byte
  won = win_in(garbled.utf8_lossy()) catch _ { return }
  expect stars_earned(won.layout, won.plan) == 3
}
