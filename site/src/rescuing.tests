// A save that's damaged gives up only its damaged parts, and the player is told which.
import json
import test_tabs { BrowserTab, css, open_tab, role }
import ./helpers/canvas { riders }
import ./helpers/controls { best_stars, open_act, perform, place_of }
import ./helpers/saves { open_saved, saved_text }
import ./helpers/wins { open_won_act }
import ./rules/progress { Progress }
import ./rules/samples { wide_layout, wide_plan }
import ./rules/wrecks { Wreck }

with test_tabs

const message = css(".losses p")

// This is how the page has always written its saves.
const lineups = `"seating":{"musicians":["piccolo","trumpet","tuba","drum","accordion","fiddle"]},`
  + `"order":{"musicians":["fiddle","piccolo","accordion","trumpet","drum","tuba"]},`

const two_acts = `{"last_act":"rehearsal","plans":[`
  + (`["rehearsal",{` + lineups + `"spin":16,"marks":[100,225,120,262,235,275]}],`)
  + (`["staircase",{` + lineups + `"spin":24,"marks":[135,225,120,262,235,275]}]`)
  + `],"best_stars":[["rehearsal",3],["staircase",1]]}`

// Opening an act saves the progress.
fn both_acts(tab: BrowserTab) -> Text {
  open_act(tab, "Staircase")
  second = "{tab.value("Starting spin")} rpm, {best_stars(tab, 2)}"
  open_act(tab, "Rehearsal")
  "{tab.value("Starting spin")} rpm, {best_stars(tab, 1)}; {second}"
}

test "a damaged plan costs only itself, and the rest outlasts the next save" {
  damaged = two_acts.replace(`"spin":16`, `"spin":0`)
  tab = open_saved(two_acts)
  tab.store(:local, "progress", damaged)
  tab.reload()
  expect both_acts(tab) == "20 rpm, 3 stars; 24 rpm, 1 star"
  expect tab.value("Pip's release angle") == "135"
  expect tab.texts(message) == ["Your save was damaged. Rehearsal's plan was lost."]

  tab.type("Starting spin", "18")
  tab.reload()
  expect tab.count(message) == 0 and both_acts(tab) == "18 rpm, 3 stars; 24 rpm, 1 star"
  expect tab.stored(:local, "progress.unread") == damaged
}

test "damaged stars cost only themselves" {
  tab = open_saved(two_acts.replace(`"rehearsal",3`, `"rehearsal",4`))
  expect both_acts(tab) == "16 rpm, 0 stars; 24 rpm, 1 star"
  expect tab.texts(message) == ["Your save was damaged. Rehearsal's stars were lost."]
}

test "text that can't be read starts afresh, says so, and is kept" {
  tab = open_saved("oops")
  expect tab.texts(message) == ["Your save couldn't be read, so every act starts afresh."]
  expect both_acts(tab) == "20 rpm, 0 stars; 20 rpm, 0 stars"
  tab.reload()
  expect tab.count(message) == 0 and tab.stored(:local, "progress.unread") == "oops"
}

test "damage that comes while the page is open is told once, and its text is kept" {
  damaged = two_acts.replace(`"spin":24`, `"spin":0`)
  tab = open_saved(two_acts)
  is_heard = each(true, false)
  tab.store(:local, "progress", damaged, is_heard: is_heard)
  if is_heard { tab.click("Dismiss") }
  tab.type("Starting spin", "18")
  expect tab.count(message) == if is_heard { 0 } else { 1 }
  expect both_acts(tab) == "18 rpm, 3 stars; 20 rpm, 1 star"
  expect tab.stored(:local, "progress.unread") == damaged
}

test "neither a first visit nor a sound save has a message" {
  expect open_tab("/", browser: "new").count(message) == 0
  tab = open_saved(two_acts)
  expect tab.count(message) == 0 and both_acts(tab) == "16 rpm, 3 stars; 24 rpm, 1 star"
  expect tab.stored(:local, "progress.unread") is none
}

test "whichever parts are damaged, just the sound ones are loaded, and the rest are named" {
  set_time_limit(120s)
  wreck = Wreck(each(1, 2, 3, 4, 5))
  tab = open_saved(wreck.text)
  expect tab.has_text(css("[aria-selected=true]"), wreck.sound.last_act.title)
  expect tab.count(css("[role=tab]")) == wreck.sound.bill().size
  for act in wreck.sound.bill() {
    open_act(tab, act.title)
    kept = wreck.sound.plan(act)
    expect tab.value("Starting spin") == "{kept.spin}"
    expect tab.value("Pip's release angle") == "{kept.mark(:piccolo)}"
    expect best_stars(tab, Int(act) + 1) == wreck.sound.stars(act).with_noun("star", "stars")
  }

  expect wreck.lost.all(part => tab.has_text(message, part))
}

test "a winning plan that doesn't win costs its layout's stars, though it's all that's wrong" {
  var saved = Progress { last_act: :own, own_layout: wide_layout() }
  saved.award(:own, wide_layout(), wide_plan())
  tab = open_saved(json.encode(saved).replace("345", "275"))
  expect tab.texts(message) == ["Your save was damaged. Own Act's stars for 1 layout were lost."]
  expect best_stars(tab, 6) == "0 stars" and tab.value("Meters right") == "-9.8"
}

test "a saved plan with two tubas isn't loaded" {
  tab = open_tab("/")
  tab.type("Starting spin", "16")
  saved = saved_text(tab)
  tab.store(:local, "progress", saved.replace("piccolo", "tuba"))
  tab.reload()
  expect tab.value("Starting spin") == "20" and riders(tab) == "Pip Tito Bruno Dot Ada Vera"
}

test "a saved spin, mark or count of stars that's out of range isn't loaded" {
  tab = open_tab("/")
  tab.type("Starting spin", "16")
  perform(tab)
  saved = saved_text(tab)
  for (fair, damaged, spin) in [
    (`"spin":16`, `"spin":0`, "20"),
    ("[135,", "[360,", "20"),
    (`"rehearsal",0`, `"rehearsal",4`, "16"),
  ] {
    tab.store(:local, "progress", saved.replace(fair, damaged))
    tab.reload()
    expect tab.value("Starting spin") == spin and best_stars(tab, 1) == "0 stars"
  }
}

test "dates that are damaged or missing cost nothing, and the next save has them again" {
  tab = open_won_act()
  undated = saved_text(tab).cut_text(`,"changed_at":`).0
  tab.store(:local, "progress", undated + each(`,"changed_at":null}`, `,"changed_at":7}`, `}`))
  tab.reload()
  expect tab.count(role(:alert)) == 0 and tab.stored(:local, "progress.unread") is none
  expect place_of(tab, "A") == "-9.8, 2.4" and tab.value("Ada's release angle") == "67"
  expect best_stars(tab, 6) == "3 stars"
  tab.type("Starting spin", "19")
  tab.reload()
  expect tab.value("Starting spin") == "19" and best_stars(tab, 6) == "3 stars"
  expect json.decode<Progress>(saved_text(tab)).changed_at.has(:plan(:own))
}

test "a damaged save and a bad link each have their own message, and neither is saved over" {
  unreadable = "Your save couldn't be read, so every act starts afresh."
  bad_link = "That link can't be read. It may have been cut short. Nothing was changed."
  tab = open_saved("oops")
  tab.visit("/#act=x")
  expect tab.texts(role(:alert)) == [unreadable, bad_link]
  tab.click(css(".losses button"))
  expect tab.texts(role(:alert)) == [bad_link] and saved_text(tab) == "oops"
  tab.reload()
  expect tab.texts(role(:alert)) == [unreadable]
}

test "damage is told at once, even if what's rescued is just what the page had" {
  tab = open_saved(two_acts)
  tab.store(:local, "progress", two_acts.replace(`"last_act"`, `"lost_act"`))
  expect tab.texts(message) == ["Your save was damaged. The record of your last act was lost."]
}
