import ./acts { Act }
import ./samples

fn reason_against(cushion: Slot, x: Int, y: Int) -> Reason? {
  var moved = Act.rehearsal.first_layout()
  reason = moved.place(cushion, Spot(x, y))?.reason
  expect if reason is none {
    moved.spots[cushion] == Spot(x, y)
  } else {
    moved == Act.rehearsal.first_layout()
  }

  reason
}

test "a cushion may go as far as each edge, and no farther" {
  expect reason_against(0, -110, 85) is none and reason_against(0, 110, 10) is none
  expect reason_against(0, each(-111, 111, Int.min_value(), Int.max_value()), 24) == :too_far_out
  expect reason_against(0, -75, 9) == :too_low and reason_against(0, -75, 86) == :too_high
}

test "cushions keep 2.0 m apart sideways, whatever their heights, and may pass each other" {
  expect reason_against(0, -70, 24) is none and reason_against(0, -69, 85) == :near_cushion(1)
  expect reason_against(2, 95, 30) is none and reason_against(2, 94, 30) == :near_cushion(5)
}

test "a cushion may be just 6.5 m from the pole's middle" {
  expect reason_against(2, -25, 20) is none and reason_against(2, -25, 21) == :near_pole
  expect reason_against(2, 0, 15) is none and reason_against(2, 0, 16) == :near_pole
}

test "a forbidden layout can't be read" {
  written = json.encode(Act.rehearsal.first_layout())
  expect json.try_decode<Layout>(written) == Act.rehearsal.first_layout()
  (fair, foul) = each(
    ("-75", "-69"),
    ("-75", "-111"),
    ("-50", "{Int.min_value()}"),
    (":24", ":{Int.max_value()}"),
    (`-25,"y":10`, `-25,"y":21`),
    (":100", ":95"),
    (":100", ":40"),
    (":0", ":6"),
  )
  expect json.try_decode<Layout>(written.replace(fair, foul)) is none
}

test "a touch-up moves a cushion by at most 0.3 m each way" {
  before = Act.rehearsal.first_layout()
  for across in -4..=4 {
    for up in -4..=4 {
      expect samples.moved(before, 5, Spot(75 + across, 24 + up)).is_touch_up_of(before)
        == (across.abs() < 4 and up.abs() < 4 and (across, up) != (0, 0))
    }
  }
}

test "a change of chalk is a touch-up, but no other choice is, and nor are two changes" {
  before = Act.rehearsal.first_layout()
  nudged = samples.moved(before, 0, Spot(-76, 24))
  var others = [before, before, before, nudged, nudged, samples.moved(nudged, 5, Spot(76, 24))]
  others[0].chalk = 50
  others[1].soloist = :tuba
  others[2].gold_cushion = 1
  others[3].chalk = 50
  others[4].soloist = :tuba
  expect others.map(it => it.is_touch_up_of(before)) == [true, false, false, false, false, false]
}
