import ./acts { opening_plan }
import ./layout { Spot }
import ./samples { moved, second_wide_plan, wide_layout, wide_plan }

test "a layout keeps its best stars, and its latest winning plan" {
  var book = Scorebook()
  nights: List<(Plan, Stars, Plan?)> = [
    (Plan { ..wide_plan(), spin: 28 }, 0, none),
    (opening_plan, 1, none),
    (wide_plan(), 3, some(wide_plan())),
    (second_wide_plan(), 3, some(second_wide_plan())),
    (opening_plan, 3, some(second_wide_plan())),
  ]

  for (plan, stars, kept) in nights {
    book.record(wide_layout(), plan)
    expect book.stars(wide_layout()) == stars and book.winning_plan(wide_layout()) == kept
  }
}

test "a layout that differs in any way has stars of its own" {
  var book = Scorebook(), others = List.filled(3, wide_layout())
  book.record(wide_layout(), wide_plan())
  others[0].soloist = :tuba
  others[1].gold_cushion = 1
  others[2].chalk = 90
  others.push(moved(wide_layout(), 0, Spot(-98, 25)))
  expect others.all(other => book.stars(other) == 0 and book.winning_plan(other) is none)
  book.record(others[0], wide_plan())
  expect book.stars(others[0]) == 2 and book.stars(wide_layout()) == 3
}

test "a winning plan that doesn't win isn't taken back, and nor is a second result" {
  var book = Scorebook()
  expect not book.restore(wide_layout(), :won(opening_plan)) and book == Scorebook()
  expect book.restore(wide_layout(), :won(wide_plan()))
  expect not book.restore(wide_layout(), :stars(1)) and book.stars(wide_layout()) == 3
}

// Tito comes down at -7.196 m, so he misses B once it's at (-6.4, 1.4). The plan still earns a star
// there, which isn't given either.
test "a touch-up carries nothing if the winning plan would miss" {
  var book = Scorebook()
  book.record(wide_layout(), wide_plan())
  (before, spoiled) = (copy book, moved(wide_layout(), 1, Spot(-64, 14)))
  book.touch_up(wide_layout(), spoiled)
  expect spoiled.is_touch_up_of(wide_layout()) and stars_earned(spoiled, wide_plan()) == 1
  expect book == before
}
