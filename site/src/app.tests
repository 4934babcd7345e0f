import test_tabs { css, open_tab, role }
import ./helpers/canvas { color_at, crimson, gold, riders }
import ./helpers/controls { open_act, perform }
import ./helpers/links { first_link }

with test_tabs

test "the cushions are drawn where they catch, and the soloist's is gold" {
  tab = open_tab("/")
  expect color_at(tab, -7.5, 2.2) == gold
  expect color_at(tab, 7.5, 2.2) == crimson and color_at(tab, 8.2, 2.2) == crimson
  expect color_at(tab, 8.45, 2.2) != crimson
}

test "the band hangs from the pole as it's seated" {
  expect riders(open_tab("/")) == "Pip Tito Bruno Dot Ada Vera"
}

test "the shortcuts start and stop the act, and don't undo during it" {
  tab = open_tab("/")
  tab.press_in("Vera's release angle", "right")
  tab.press("s")
  expect tab.is_visible("Silence, please!")
  for key in ["ctrl+z", "escape"] { tab.press(key) }
  expect tab.value("Vera's release angle") == "226"
  tab.press("ctrl+z")
  expect tab.value("Vera's release angle") == "225"
}

test "the shortcut can't start a plan that's refused" {
  tab = open_tab("/")
  tab.type("Starting spin", "28")
  tab.press("s")
  expect tab.count(css(".verdict")) == 0 and tab.has_text(role(:alert), "Olga refuses.")
}

test "the help opens, keeps the keys to itself, and closes" {
  tab = open_tab("/")
  tab.click("How to play")
  expect tab.has_text(role(:dialog), "Six musicians, six cushions")
  tab.press("s")
  tab.click("On with the show")
  expect tab.count(role(:dialog)) == 0 and tab.is_enabled("Start the act")
}

test "the page fits a phone, a tablet and a laptop" {
  tab = open_tab("/")
  tab.resize(each(360, 700, 1024), 760)
  expect not tab.overflows_horizontally(css("html, .seats li, .tools"))
  perform(tab)
  expect not tab.overflows_horizontally(css("html"))
}

test "random use never breaks the page" {
  set_time_limit(120s)
  (address, title) = each(("/", "Rehearsal"), (first_link[..], "Own Act"))
  tab = open_tab(address)
  open_act(tab, title)
  tab.set_frame_rate(4)
  tab.run_random_steps(80)
}
