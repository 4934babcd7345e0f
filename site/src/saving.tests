// What outlasts a reload, and what happens when nothing can be saved.
import test_tabs { css, open_tab, role }
import ./helpers/controls { aim }
import ./helpers/saves { saved_text }
import ./rules/samples { winning_marks }

with test_tabs

test "a refused plan is still refused after a reload" {
  tab = open_tab("/")
  tab.type("Starting spin", "28")
  tab.reload()
  expect tab.is_disabled("Start the act") and tab.has_text(role(:alert), "Olga's limit is 160.")
}

test "planning goes on when nothing can be saved" {
  tab = open_tab("/")
  tab.set_storage_full(true)
  aim(tab, winning_marks)
  tab.press_in("Start the act", "enter")
  tab.press_in("Skip to the result", "enter")
  expect tab.texts(css(".verdict h2")) == ["6 of 6 seated"]
}

test "muting is remembered" {
  tab = open_tab("/")
  expect tab.attribute("Mute", "aria-pressed") == "false"
  tab.click("Mute")
  tab.reload()
  expect tab.attribute("Mute", "aria-pressed") == "true"
}

test "a window whose save has failed stays unsaved if another saves first, and goes on saying so" {
  failure = "Your changes couldn't be saved on this device"
  tab = open_tab("/")
  tab.type("Starting spin", "16")
  theirs = saved_text(tab).replace(`"spin":16`, `"spin":18`)
  tab.set_storage_full(true)
  tab.type("Starting spin", "17")
  tab.set_storage_full(false)
  tab.store(:local, "progress", theirs)
  tab.type("Starting spin", "19")
  expect tab.value("Starting spin") == "19" and saved_text(tab) == theirs
  expect tab.screen().contains(failure)
}
