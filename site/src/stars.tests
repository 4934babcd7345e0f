// Earning stars. Those that go by layout are in own_act.tests and touching_up.tests.
import test_tabs { becomes_true, css, open_tab, wait }
import ./helpers/canvas { color_at, gold }
import ./helpers/controls { aim, best_stars, open_act, perform, set_marks }
import ./rules/samples { two_star_marks, winning_marks }

with test_tabs

test "three stars outlast a worse try and a reload, and lead on to the next act" {
  tab = open_tab("/")
  aim(tab, winning_marks)
  perform(tab)
  expect tab.texts(css(".verdict h2")) == ["6 of 6 seated"]
    and tab.has_text(css(".verdict"), "Pip has the solo")
  tab.click("Back to the plan")
  set_marks(tab, [("Bruno", 180)])
  perform(tab)
  expect tab.count(css(".verdict .earned")) == 1
  tab.click("Next act")
  tab.reload()
  expect best_stars(tab, 1) == "3 stars" and best_stars(tab, 2) == "0 stars"
  expect tab.texts(css(".solo")) == ["★ Tito wants the gold cushion."]
  expect color_at(tab, 11.0, 5.4) == gold
}

test "an act that's left to play earns its stars once the last one lands" {
  tab = open_tab("/")
  tab.set_frame_rate(4)
  aim(tab, two_star_marks)
  tab.click("Start the act")
  expect becomes_true(30s, () => tab.texts(css(".roll-call p"))[5] == "Bruno is in flight")
  expect best_stars(tab, 1) == "0 stars"
  wait(3s)
  expect tab.texts(css(".verdict p"))
    == ["A full bandstand! For the third star, give Pip the gold cushion."]
  tab.reload()
  expect best_stars(tab, 1) == "2 stars"
}

test "stars go to the act that was performed" {
  tab = open_tab("/")
  open_act(tab, "Grand Finale")
  tab.click("Ask Olga")
  set_marks(tab, [
    ("Pip", 135), ("Vera", 264), ("Tito", 90), ("Ada", 222), ("Dot", 145), ("Bruno", 244),
  ])
  perform(tab)
  expect [1, 2, 3, 4, 5].map(act => best_stars(tab, act))
    == ["0 stars", "0 stars", "0 stars", "0 stars", "3 stars"]
  tab.click("Next act")
  expect tab.has_text(css("[aria-selected=true]"), "Own Act") and best_stars(tab, 6) == "0 stars"
}

test "an act that's stopped early earns nothing" {
  tab = open_tab("/")
  aim(tab, winning_marks)
  tab.click("Start the act")
  tab.click("Back to the plan")
  expect best_stars(tab, 1) == "0 stars"
}
