// The flags that show where the last try landed.
import test_tabs { open_tab }
import ./helpers/canvas { owner_at }
import ./helpers/controls { earn, open_act, open_own_act, perform, place, set_marks }
import ./helpers/wins { open_won_act }

with test_tabs

test "a flag shows where the last try landed, until the act changes" {
  tab = open_tab("/")
  perform(tab)
  tab.click("Back to the plan")
  set_marks(tab, [("Pip", 180)])
  expect owner_at(tab, -11.034, 0.0) == "Pip"
  open_act(tab, "Staircase")
  expect owner_at(tab, -11.034, 0.0) == "nobody"
}

test "the last try is only drawn on the layout that it was flown in" {
  tab = open_own_act()
  _ = earn(tab)
  set_marks(tab, [("Pip", 180)])
  place(tab, "F", "9", "2.4")
  expect owner_at(tab, -11.034, 0.0) == "nobody"
  tab.click("Undo")
  expect owner_at(tab, -11.034, 0.0) == "Pip"
}

test "a perfect try leaves a flag on each cushion, and no cross" {
  landings = [
    ("Pip", -9.84, 2.4), ("Tito", -7.2, 1.7), ("Ada", -2.92, 1.0),
    ("Bruno", 2.34, 1.0), ("Dot", 5.3, 1.7), ("Vera", 7.41, 2.4),
  ]

  tab = open_won_act()
  tab.type("Starting spin", "16")
  for (name, x, y) in landings {
    inward = if x < 0.0 { 0.2 } else { -0.2 }
    expect owner_at(tab, x, y + 0.3) == name and owner_at(tab, x + inward, y + 0.62) == name
  }

  // Bruno's ring is on his flag's foot, where a cross would have its lower arms.
  tab.type("Bruno's release angle", "180")
  for (name, x, y) in landings {
    for side in [-0.13, 0.13] { expect owner_at(tab, x + side, y - 0.13) != name }
  }
}
