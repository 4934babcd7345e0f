import test_tabs { becomes_true, css, open_tab, role, wait }
import ./helpers/canvas { color_at, gold, owner_at, riders }
import ./helpers/controls { aim, best_stars, open_act, perform, set_marks }
import ./helpers/saves { saved_text }
import ./rules/samples { two_star_marks, winning_marks }

with test_tabs

test "three stars outlast a worse try and a reload, and lead on to the next act" {
  tab = open_tab("/")
  aim(tab, winning_marks)
  perform(tab)
  expect tab.texts(css(".verdict h2")) == ["6 of 6 seated"]
    and tab.has_text(css(".verdict"), "Pip has the solo")
  tab.click("Back to the plan")
  set_marks(tab, [("Bruno", 180)])
  perform(tab)
  expect tab.count(css(".verdict .earned")) == 1
  tab.click("Next act")
  tab.reload()
  expect best_stars(tab, 1) == "3 stars" and best_stars(tab, 2) == "0 stars"
  expect tab.texts(css(".solo")) == ["★ Tito wants the gold cushion."]
  expect color_at(tab, 11.0, 5.4) == gold
}

test "an act that's left to play earns its stars once the last one lands" {
  tab = open_tab("/")
  tab.set_frame_rate(4)
  aim(tab, two_star_marks)
  tab.click("Start the act")
  expect becomes_true(30s, () => tab.texts(css(".roll-call p"))[5] == "Bruno is in flight")
  expect best_stars(tab, 1) == "0 stars"
  wait(3s)
  expect tab.texts(css(".verdict p"))
    == ["A full bandstand! For the third star, give Pip the gold cushion."]
  tab.reload()
  expect best_stars(tab, 1) == "2 stars"
}

test "stars go to the act that was performed" {
  tab = open_tab("/")
  open_act(tab, "Grand Finale")
  tab.click("Ask Olga")
  set_marks(tab, [
    ("Pip", 135), ("Vera", 264), ("Tito", 90), ("Ada", 222), ("Dot", 145), ("Bruno", 244),
  ])
  perform(tab)
  expect [1, 2, 3, 4, 5].map(act => best_stars(tab, act))
    == ["0 stars", "0 stars", "0 stars", "0 stars", "3 stars"]
  tab.click("Next act")
  expect tab.has_text(css("[aria-selected=true]"), "Own Act") and best_stars(tab, 6) == "0 stars"
}

test "an act that's stopped early earns nothing" {
  tab = open_tab("/")
  aim(tab, winning_marks)
  tab.click("Start the act")
  tab.click("Back to the plan")
  expect best_stars(tab, 1) == "0 stars"
}

test "each act keeps its own plan, even with two tabs at work" {
  (one, other) = (open_tab("/"), open_tab("/"))
  open_act(other, "Staircase")
  one.type("Starting spin", "16")
  other.type("Starting spin", "24")
  expect one.value("Starting spin") == "16"
  expect one.is_enabled("Undo") and other.is_enabled("Undo")
  one.reload()
  expect one.value("Starting spin") == "24"
  open_act(one, "Rehearsal")
  expect one.value("Starting spin") == "16"
}

test "a flag shows where the last try landed, until the act changes" {
  tab = open_tab("/")
  perform(tab)
  tab.click("Back to the plan")
  set_marks(tab, [("Pip", 180)])
  expect owner_at(tab, -11.034, 0.0) == "Pip"
  open_act(tab, "Staircase")
  expect owner_at(tab, -11.034, 0.0) == "nobody"
}

test "a saved plan with two tubas isn't loaded" {
  tab = open_tab("/")
  tab.type("Starting spin", "16")
  saved = saved_text(tab)
  tab.store(:local, "progress", saved.replace("piccolo", "tuba"))
  tab.reload()
  expect tab.value("Starting spin") == "20" and riders(tab) == "Pip Tito Bruno Dot Ada Vera"
}

test "a saved spin, mark or count of stars that's out of range isn't loaded" {
  tab = open_tab("/")
  tab.type("Starting spin", "16")
  perform(tab)
  saved = saved_text(tab)
  for (fair, damaged, spin) in [
    (`"spin":16`, `"spin":0`, "20"),
    ("[135,", "[360,", "20"),
    (`"rehearsal",0`, `"rehearsal",4`, "16"),
  ] {
    tab.store(:local, "progress", saved.replace(fair, damaged))
    tab.reload()
    expect tab.value("Starting spin") == spin and best_stars(tab, 1) == "0 stars"
  }
}

test "a refused plan is still refused after a reload" {
  tab = open_tab("/")
  tab.type("Starting spin", "28")
  tab.reload()
  expect tab.is_disabled("Start the act") and tab.has_text(role(:alert), "Olga's limit is 160.")
}

test "planning goes on when nothing can be saved" {
  tab = open_tab("/")
  tab.set_storage_full(true)
  aim(tab, winning_marks)
  tab.press_in("Start the act", "enter")
  tab.press_in("Skip to the result", "enter")
  expect tab.texts(css(".verdict h2")) == ["6 of 6 seated"]
}

test "muting is remembered" {
  tab = open_tab("/")
  expect tab.attribute("Mute", "aria-pressed") == "false"
  tab.click("Mute")
  tab.reload()
  expect tab.attribute("Mute", "aria-pressed") == "true"
}
