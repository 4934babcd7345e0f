import ./acts { Act }

fn objection_to(cushion: Slot, x: Int, y: Int) -> Objection? {
  var moved = Act.rehearsal.first_layout()
  objection = moved.place(cushion, Spot(x, y))
  expect if objection is none {
    moved.spots[cushion] == Spot(x, y)
  } else {
    moved == Act.rehearsal.first_layout()
  }

  objection
}

test "a cushion may go as far as each edge, and no farther" {
  expect objection_to(0, -110, 85) is none and objection_to(0, 110, 10) is none
  expect objection_to(0, each(-111, 111, Int.min_value(), Int.max_value()), 24) == :too_far_out
  expect objection_to(0, -75, 9) == :too_low and objection_to(0, -75, 86) == :too_high
}

test "cushions keep 2.0 m apart sideways, whatever their heights, and may pass each other" {
  expect objection_to(0, -70, 24) is none and objection_to(0, -69, 85) == :near_cushion(1)
  expect objection_to(2, 95, 30) is none and objection_to(2, 94, 30) == :near_cushion(5)
}

test "a cushion may be just 6.5 m from the pole's middle" {
  expect objection_to(2, -25, 20) is none and objection_to(2, -25, 21) == :near_pole
  expect objection_to(2, 0, 15) is none and objection_to(2, 0, 16) == :near_pole
}

test "a forbidden layout can't be read" {
  written = json.encode(Act.rehearsal.first_layout())
  expect json.try_decode<Layout>(written) == Act.rehearsal.first_layout()
  (fair, foul) = each(
    ("-75", "-69"),
    ("-75", "-111"),
    ("-50", "{Int.min_value()}"),
    (":24", ":{Int.max_value()}"),
    (`-25,"y":10`, `-25,"y":21`),
    (":100", ":95"),
    (":100", ":40"),
    (":0", ":6"),
  )
  expect json.try_decode<Layout>(written.replace(fair, foul)) is none
}
