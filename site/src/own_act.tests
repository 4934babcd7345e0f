// Own Act, and the stars that its layouts keep.
import test_tabs { css, open_tab, role, wait }
import ./helpers/canvas { color_at, gold, owner_at }
import ./helpers/controls {
  aim, best_stars, earn, open_act, open_own_act, perform, place, place_of, set_marks,
}
import ./helpers/wins { aim_wide, is_locked, no_advice, widen }
import ./rules/samples { winning_marks }

with test_tabs

test "on a first visit, Own Act is the sixth and last, and plays as Rehearsal does" {
  tab = open_tab("/")
  expect tab.count(role(:tab)) == 6
  perform(tab)
  rehearsed = tab.texts(css(".roll-call p"))
  open_act(tab, "Own Act")
  expect best_stars(tab, 6) == "0 stars" and owner_at(tab, 4.03, 1.4) == "Bruno"
  expect is_locked(tab)
  perform(tab)
  expect tab.texts(css(".roll-call p")) == rehearsed
}

test "a win in Own Act is its own, and Olga then gives all of that plan but the marks" {
  tab = open_tab("/")
  open_act(tab, "Own Act")
  aim(tab, winning_marks)
  perform(tab)
  tab.reload()
  expect best_stars(tab, 6) == "3 stars" and best_stars(tab, 1) == "0 stars"
  tab.type("Starting spin", "16")
  set_marks(tab, [("Vera", 10)])
  tab.click("Ask Olga")
  expect tab.value("Starting spin") == "20" and tab.value("Vera's release angle") == "10"
  expect not tab.is_visible(no_advice)
}

test "a layout of one's own is won, and Rehearsal is untouched" {
  tab = open_own_act()
  widen(tab)
  perform(tab)
  expect tab.texts(css(".roll-call p")).filter(line => line.contains("sat on")) == [
    "Vera sat on cushion F",
    "Pip sat on cushion A",
    "Tito sat on cushion B",
    "Dot sat on cushion E",
  ]
  tab.click("Back to the plan")
  expect best_stars(tab, 6) == "1 star" and is_locked(tab)
  aim_wide(tab)
  perform(tab)
  expect tab.is_visible("Ada sat on cushion C") and tab.is_visible("Bruno sat on cushion D")
  expect best_stars(tab, 6) == "3 stars" and not tab.is_visible("Next act")
  open_act(tab, "Rehearsal")
  expect best_stars(tab, 1) == "0 stars" and tab.value("Ada's release angle") == "262"
  expect color_at(tab, -7.5, 2.2) == gold
}

test "each layout has its own stars, and changing back brings them back" {
  tab = open_own_act()
  widen(tab)
  aim_wide(tab)
  expect earn(tab) == "3 stars"
  place(tab, "A", "-9.4", "2.4")
  expect best_stars(tab, 6) == "0 stars" and is_locked(tab)
  tab.click("Undo")
  expect best_stars(tab, 6) == "3 stars"
  tab.type("Soloist", "Bruno")
  expect best_stars(tab, 6) == "0 stars" and earn(tab) == "2 stars"
  tab.reload()
  expect best_stars(tab, 6) == "2 stars"
  tab.type("Soloist", "Pip")
  expect best_stars(tab, 6) == "3 stars" and tab.is_enabled("Ask Olga") and tab.is_enabled("Share")
}

test "a show keeps its layout, and wins stars for it, though another window moves a cushion" {
  one = open_own_act()
  widen(one)
  aim_wide(one)
  one.set_frame_rate(4)
  one.click("Start the act")
  wait(1s)
  other = open_tab("/")
  place(other, "A", "-9.7", "2.4")
  wait(0.5s)
  expect color_at(one, -10.52, 2.2) == gold and color_at(other, -10.52, 2.2) != gold
  wait(14s)
  expect one.name_of(css(".verdict .stars")) == "3 stars"
  one.click("Back to the plan")
  for tab in [one, other] {
    expect place_of(tab, "A") == "-9.7, 2.4" and best_stars(tab, 6) == "0 stars"
  }

  expect one.is_disabled("Undo")
  place(one, "A", "-9.8", "2.4")
  for tab in [one, other] { expect best_stars(tab, 6) == "3 stars" }
}
