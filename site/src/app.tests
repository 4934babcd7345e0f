// The page as a whole: its shortcuts, its help, and random use.
import test_tabs { css, open_tab, role }
import ./helpers/controls { open_act }
import ./helpers/links { first_link }

with test_tabs

test "the shortcuts start and stop the act, and don't undo during it" {
  tab = open_tab("/")
  tab.press_in("Vera's release angle", "right")
  tab.press("s")
  expect tab.is_visible("Silence, please!")
  for key in ["ctrl+z", "escape"] { tab.press(key) }
  expect tab.value("Vera's release angle") == "226"
  tab.press("ctrl+z")
  expect tab.value("Vera's release angle") == "225"
}

test "the shortcut can't start a plan that's refused" {
  tab = open_tab("/")
  tab.type("Starting spin", "28")
  tab.press("s")
  expect tab.count(css(".verdict")) == 0 and tab.has_text(role(:alert), "Olga refuses.")
}

test "the help opens, keeps the keys to itself, and closes" {
  tab = open_tab("/")
  tab.click("How to play")
  expect tab.has_text(role(:dialog), "Six musicians, six cushions")
  tab.press("s")
  tab.click("On with the show")
  expect tab.count(role(:dialog)) == 0 and tab.is_enabled("Start the act")
}

test "random use never breaks the page" {
  set_time_limit(120s)
  (address, title) = each(("/", "Rehearsal"), (first_link[..], "Own Act"))
  tab = open_tab(address)
  open_act(tab, title)
  tab.set_frame_rate(4)
  tab.run_random_steps(80)
}
