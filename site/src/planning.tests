// Changing a plan, Olga's refusals and her advice.
import test_tabs { css, open_tab, role }
import ./helpers/canvas { riders }
import ./helpers/controls { open_act }

with test_tabs

test "each release shows its turn, its angle and the lean that it leaves" {
  tab = open_tab("/")
  tab.type("Tito's release angle", "97")
  expect tab.texts(css(".who"))
    == ["1 Vera 225°", "2 Pip 135°", "3 Ada 262°", "4 Tito 97°", "5 Dot 235°", "6 Bruno 275°"]
  expect tab.texts(css(".lean")).join(", ")
    == "15 kg·m right, 160 kg·m left, 20 kg·m left, 195 kg·m left, 45 kg·m left, 180 kg·m left, level"
}

test "too fast a spin is refused with the reason, until it's slowed" {
  tab = open_tab("/")
  tab.type("Starting spin", "27")
  expect tab.texts(role(:alert)) == [
    "Olga refuses. Once Ada lets go, the pole leans 195 kg·m left. At 27 rpm, Olga's limit is 180.",
  ]

  // The later lean of 180 is just what she can hold.
  expect tab.texts(css(".lean.over")) == ["195 kg·m left"]
  tab.type("Starting spin", "26")
  expect tab.count(role(:alert)) == 0 and tab.texts(css(".spin b")) == ["200 kg·m"]
}

test "moving the tuba to the end of the pole is drawn, and refused" {
  tab = open_tab("/")
  tab.drag(css(".seats li", showing: "Bruno"), css(".seats li", showing: "Vera"))
  expect riders(tab) == "Pip Tito Dot Ada Vera Bruno"

  // The lift is 225 to the right. Vera leaves 100, Pip 240, Ada 135, Tito 285 and Dot 420.
  expect tab.has_text(role(:alert), "Once Dot lets go, the pole leans 420 kg·m right.")
}

test "the order of release can be changed by the keys, and each mark goes with its musician" {
  tab = open_tab("/")
  tab.focus(css(".releases li:first-child button"))
  for key in ["space", "down", "space"] { tab.press(key) }
  expect tab.texts(css(".who"))[..2] == ["1 Pip 135°", "2 Vera 225°"]
  expect tab.texts(css(".lean"))[1] == "155 kg·m right"
}

test "Olga's advice leaves the marks alone, and can be undone" {
  tab = open_tab("/")
  tab.type("Vera's release angle", "10")
  tab.double_click("Ask Olga")
  expect tab.texts(css(".seat b")).join(" ") == "Pip Ada Bruno Tito Dot Vera"
  expect tab.value("Starting spin") == "14" and tab.texts(css(".who"))[5] == "6 Vera 10°"
  tab.click("Undo")
  expect tab.value("Starting spin") == "20" and tab.texts(css(".who"))[0] == "1 Vera 10°"
}

test "Olga's message stays while the player aims, and goes once it's no longer so" {
  tab = open_tab("/")
  message = css("[role=status] .advice")
  tab.click("Ask Olga")
  tab.type("Vera's release angle", "10")
  expect tab.count(message) == 1
  tab.type("Starting spin", "15")
  expect tab.count(message) == 0
  tab.click("Ask Olga")
  expect tab.count(message) == 1
  open_act(tab, "Staircase")
  expect tab.count(message) == 0
}
