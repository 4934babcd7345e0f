import ./samples { lineup_of, steady_plan }

test "the lean follows each departure" {
  leans = List.filled_by(7, gone => lean(steady_plan(), gone))
  expect leans == [15, -160, -20, -195, -45, -180, 0]
}

test "a seating that she can't lift is refused" {
  seating = lineup_of([:tuba, :drum, :accordion, :trumpet, :fiddle, :piccolo])
  lopsided = Plan { ..steady_plan(), seating }
  expect find_refusal(lopsided) == Refusal { gone: 0, lean: -395, limit: 320 }
  expect approve(lopsided) is none
}

test "a level seating is refused if its departures would tip her over" {
  order = lineup_of([:tuba, :trumpet, :piccolo, :drum, :accordion, :fiddle])
  expect find_refusal(Plan { ..steady_plan(), order }) == Refusal { gone: 2, lean: 345, limit: 320 }
}

test "a faster spin lowers the limit" {
  expect approve(Plan { ..steady_plan(), spin: 26 }) is not none
  expect find_refusal(Plan { ..steady_plan(), spin: 27 })
    == Refusal { gone: 3, lean: -195, limit: 180 }
}

test "a lean of exactly the limit is held" {
  // The first departure leaves 160, so it's the third that she objects to.
  expect find_refusal(Plan { ..steady_plan(), spin: 28 })
    == Refusal { gone: 3, lean: -195, limit: 160 }
}
