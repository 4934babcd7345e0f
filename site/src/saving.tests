// What outlasts a reload, and what happens when nothing can be saved.
import test_tabs { css, open_tab, role }
import ./helpers/controls { aim }
import ./rules/samples { winning_marks }

with test_tabs

test "a refused plan is still refused after a reload" {
  tab = open_tab("/")
  tab.type("Starting spin", "28")
  tab.reload()
  expect tab.is_disabled("Start the act") and tab.has_text(role(:alert), "Olga's limit is 160.")
}

test "planning goes on when nothing can be saved" {
  tab = open_tab("/")
  tab.set_storage_full(true)
  aim(tab, winning_marks)
  tab.press_in("Start the act", "enter")
  tab.press_in("Skip to the result", "enter")
  expect tab.texts(css(".verdict h2")) == ["6 of 6 seated"]
}

test "muting is remembered" {
  tab = open_tab("/")
  expect tab.attribute("Mute", "aria-pressed") == "false"
  tab.click("Mute")
  tab.reload()
  expect tab.attribute("Mute", "aria-pressed") == "true"
}
