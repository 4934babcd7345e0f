// Each act has its own Undo and Redo, in each window.
import random
import test_tabs { BrowserTab, open_tab }
import ./helpers/controls { open_act, perform, plan_in }
import ./helpers/saves { saved_text, stored_save }

with test_tabs

fn spin_in(tab: BrowserTab) -> Text { tab.value("Starting spin") }

test "a look at another act keeps the way back from Olga's advice" {
  tab = open_tab("/")
  tab.type("Starting spin", "16")
  own = plan_in(tab)
  tab.click("Ask Olga")
  advised = plan_in(tab)
  open_act(tab, "Staircase")
  expect tab.is_disabled("Undo")
  tab.type("Starting spin", "24")

  open_act(tab, "Rehearsal")
  expect tab.is_enabled("Undo")
  tab.click("Undo")
  expect plan_in(tab) == own and spin_in(tab) == "16"

  open_act(tab, "Staircase")
  expect spin_in(tab) == "24"
  tab.click("Undo")
  expect spin_in(tab) == "20"

  open_act(tab, "Rehearsal")
  tab.click("Redo")
  expect plan_in(tab) == advised and spin_in(tab) == "14"
}

test "another window's plan ends just that act's history, though it isn't showing" {
  (one, other) = (open_tab("/"), open_tab("/"))
  one.type("Starting spin", "16")
  open_act(one, "Staircase")
  one.type("Starting spin", "24")
  other.type("Starting spin", "18")
  expect one.is_enabled("Undo")
  one.click("Undo")
  expect spin_in(one) == "20"
  open_act(one, "Rehearsal")
  expect spin_in(one) == "18" and one.is_disabled("Undo") and one.is_disabled("Redo")
}

test "neither Undo nor Redo erases a plan that this window hasn't yet heard of" {
  tab = open_tab("/")
  for spin in ["16", "17"] { tab.type("Starting spin", spin) }
  tab.click("Undo")
  saved = saved_text(tab)
  theirs = saved.replace(`"spin":16`, `"spin":18`)
  tab.store(:local, "progress", theirs, is_heard: false)
  tab.click(each("Undo", "Redo"))
  expect stored_save(tab) == theirs
  expect spin_in(tab) == "18" and tab.is_disabled("Undo") and tab.is_disabled("Redo")
}

test "a plan that only comes to light as this window saves still ends that act's history" {
  tab = open_tab("/")
  tab.type("Starting spin", "16")
  saved = saved_text(tab)
  tab.store(:local, "progress", saved.replace(`"spin":16`, `"spin":18`), is_heard: false)
  for title in ["Staircase", "Rehearsal"] { open_act(tab, title) }
  expect spin_in(tab) == "18" and tab.is_disabled("Undo")
}

test "Undo and Redo work when nothing can be saved" {
  tab = open_tab("/")
  tab.type("Starting spin", "16")
  tab.set_storage_full(true)
  tab.type("Starting spin", "17")
  for (key, spin) in [("ctrl+z", "16"), ("ctrl+z", "20"), ("ctrl+shift+z", "16")] {
    tab.press(key)
    expect spin_in(tab) == spin
  }
}

// A plain model, in which an act's plan is just its spin.
data Trail { back: List<Int> = [], forward: List<Int> = [] }
data Player { tab: BrowserTab, act: Int = 0, trails: List<Trail> = [Trail {}, Trail {}] }
data Model { players: List<Player>, spins: List<Int> = [20, 20] }

type Step = spin(Int) | undo | redo | switch_act | perform

const steps: List<Step> = [
  :spin(16), :spin(18), :spin(20), :undo, :undo, :redo, :redo, :switch_act, :switch_act, :perform,
]

fn Model.set_spin(edit self, who: Int, spin: Int) {
  act = @players[who].act
  @spins[act] = spin
  @players[1 - who].trails[act] = Trail {}
}

// Takes a step on the page, and in the model.
fn Model.play(edit self, who: Int, step: Step) {
  (tab, act) = (@players[who].tab, @players[who].act)
  match step {
    :spin(spin) => {
      tab.type("Starting spin", "{spin}")
      if spin == @spins[act] { return }
      @players[who].trails[act].back.push(@spins[act])
      @players[who].trails[act].forward.clear()
      @set_spin(who, spin)
    }
    :undo => {
      tab.press("ctrl+z")
      spin = @players[who].trails[act].back.pop() else return
      @players[who].trails[act].forward.push(@spins[act])
      @set_spin(who, spin)
    }
    :redo => {
      tab.press("ctrl+shift+z")
      spin = @players[who].trails[act].forward.pop() else return
      @players[who].trails[act].back.push(@spins[act])
      @set_spin(who, spin)
    }
    :switch_act => {
      open_act(tab, ["Rehearsal", "Staircase"][1 - act])
      @players[who].act = 1 - act
    }
    :perform => {
      perform(tab)
      tab.click("Back to the plan")
    }
  }
}

test "whatever two windows do, each act's history lasts until the other changes its plan" {
  set_time_limit(120s)
  var rng = random.new(each(1, 2, 3))
  var model = Model { players: [Player { tab: open_tab("/") }, Player { tab: open_tab("/") }] }
  for _ in 0..80 {
    model.play(rng.below(2), steps[rng.below(steps.size)])
    for player in model.players {
      trail = player.trails[player.act]
      expect spin_in(player.tab) == "{model.spins[player.act]}"
      expect player.tab.is_disabled("Undo") == trail.back.is_empty()
      expect player.tab.is_disabled("Redo") == trail.forward.is_empty()
    }
  }
}

test "Undo never brings one act's plan into another" {
  tab = open_tab("/")
  tab.type("Starting spin", "15")
  expect tab.is_enabled("Undo")
  open_act(tab, "Staircase")
  expect tab.is_disabled("Undo") and tab.value("Starting spin") == "20"
}
