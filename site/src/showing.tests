// The show, from the start of the act to the last replay.
import test_tabs { css, open_tab, wait }
import ./helpers/canvas { drag_through, owner_at, top_of_circle, veras_mark }
import ./helpers/controls { open_act, perform }

with test_tabs

const roll_call = css(".roll-call p")

test "the act plays by itself, from the pole to the bandstand" {
  tab = open_tab("/")
  tab.set_frame_rate(10)
  tab.click("Start the act")

  // Vera leaves at 2.875 s from (-2.44, 10.46), at 5.15 m/s each way. She lands 1.91 s later.
  wait(2.6s)
  expect tab.texts(roll_call).all(line => line.ends_with("is on the pole"))
  wait(0.6s)
  expect tab.texts(roll_call)[..2] == ["Vera is in flight", "Pip is on the pole"]
  wait(2s)
  expect tab.texts(roll_call)[0] == "Vera sat on cushion F"
  wait(10s)
  expect tab.texts(css(".verdict h2")) == ["2 of 6 seated"]
  expect tab.name_of(css(".verdict .stars")) == "0 stars"
  expect owner_at(tab, 7.41, 3.68) == "Vera"
}

// These landings were worked out apart from this program.
test "skipping gives the same result at once" {
  tab = open_tab("/")
  tab.click("Start the act")
  tab.click("Skip to the result")
  expect tab.texts(roll_call) == [
    "Vera sat on cushion F",
    "Pip fell 1.5 m left of cushion A",
    "Ada fell 5.8 m right of cushion D",
    "Tito came down 0.4 m short of cushion A, and passed under it",
    "Dot sat on cushion E",
    "Bruno bounced off Dot on cushion E",
  ]

  // Only a miss can be replayed on request.
  names = ["Vera", "Pip", "Ada", "Tito", "Dot", "Bruno"]
  expect names.filter(name => tab.is_visible("Replay {name}'s miss"))
    == ["Pip", "Ada", "Tito", "Bruno"]
}

test "someone who ends under or past a cushion is said to have passed under it" {
  tab = open_tab("/")
  open_act(tab, "Organ Pipes")
  perform(tab)
  pips_miss = "Pip came down 0.7 m short of cushion B, and passed under it"
  expect tab.texts(roll_call).has(pips_miss)
  expect tab.texts(roll_call).has("Vera fell 4.7 m left of cushion F")
  tab.click("Replay Pip's miss")
  expect tab.texts(css(".caption")) == ["Slow replay {pips_miss}"]

  open_act(tab, "Staircase")
  perform(tab)
  expect tab.texts(roll_call).has("Ada came down 0.5 m short of cushion E, and passed under it")
}

test "a refused plan can't be started" {
  tab = open_tab("/")
  expect tab.is_enabled("Start the act")
  tab.type("Starting spin", "28")
  expect tab.is_disabled("Start the act")
}

test "the plan can't be touched during the act, and stopping it starts over" {
  tab = open_tab("/")
  tab.set_frame_rate(5)
  tab.double_click("Start the act")
  wait(4s)
  drag_through(tab, [veras_mark, top_of_circle])
  tab.pointer_up()
  tab.click("Back to the plan")
  expect tab.value("Vera's release angle") == "225"
  tab.press("enter")
  wait(1s)
  expect tab.texts(roll_call)[0] == "Vera is on the pole"
}

test "the misses are replayed after the tune, and again on request" {
  tab = open_tab("/")
  tab.set_frame_rate(5)
  tab.click("Start the act")
  tab.click("Skip to the result")
  results = tab.texts(roll_call)
  wait(6s)
  expect tab.texts(css(".caption")) == ["Slow replay Pip fell 1.5 m left of cushion A"]
  expect tab.texts(roll_call) == results
  tab.click("Replay Bruno's miss")
  expect tab.texts(css(".caption")) == ["Slow replay Bruno bounced off Dot on cushion E"]
  wait(10s)
  expect tab.count(css(".caption")) == 0

  // It ends on the bandstand, with Vera and Dot on their cushions and Pip in the sawdust.
  expect owner_at(tab, 7.41, 3.68) == "Vera" and owner_at(tab, 5.29, 2.98) == "Dot"
  expect owner_at(tab, -11.03, 1.28) == "Pip"
}

test "with nobody at the controls, each miss is replayed once and the show ends" {
  set_time_limit(120s)
  tab = open_tab("/")
  tab.set_frame_rate(4)
  tab.click("Start the act")
  var spotlit: List<Text> = [""]
  for _ in 0..35 {
    wait(2s)
    name = tab.texts(css(".replaying b")).join(" ")
    if spotlit.last() != name { spotlit.push(name) }
  }

  expect spotlit == ["", "Pip", "Ada", "Tito", "Bruno", ""]
}

test "choosing another act ends the show" {
  tab = open_tab("/")
  tab.click("Start the act")
  open_act(tab, "Staircase")
  expect tab.count(roll_call) == 0 and tab.is_enabled("Start the act")
}

test "the act waits while its window is hidden" {
  tab = open_tab("/")
  tab.set_frame_rate(5)
  tab.click("Start the act")
  wait(1s)
  tab.hide()
  wait(1m)
  tab.show()
  wait(1s)
  expect tab.texts(roll_call)[0] == "Vera is on the pole"
}
