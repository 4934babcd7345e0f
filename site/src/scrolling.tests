// A finger that scrolls the page changes nothing, wherever it starts.
import random
import test_tabs { BrowserTab, css, open_blank_tab }
import ./helpers/controls { open_act, plan_in }
import ./helpers/saves { stored_save }

with test_tabs

const spin = "Starting spin"
const vera = "Vera's release angle"

fn open_phone() -> BrowserTab {
  tab = open_blank_tab()
  tab.add_touch_screen()
  tab.resize(390, 800)
  tab.visit("/")
  tab
}

fn scrolled(tab: BrowserTab) -> F64 { -tab.bounding_box(css("html")).y }

// Puts a finger this share of the way along a control, moves it by so many pixels and lifts it.
// Returns whether that scrolled the page.
fn swipe(tab: BrowserTab, target: Str, share: F64, right: F64, down: F64) -> Bool {
  box = tab.bounding_box(target)
  (x, y) = (box.width * share, box.height / 2.0)
  tab.finger_down(target, x, y)
  before = scrolled(tab)
  if (right, down) != (0.0, 0.0) { tab.finger_move(target, x + right, y + down) }
  tab.finger_up()
  scrolled(tab) != before
}

test "a swipe up from Vera's slider scrolls the page, and leaves her mark" {
  tab = open_phone()
  expect swipe(tab, vera, 0.25, 0.0, -120.0)
  expect tab.value(vera) == "225" and tab.is_disabled("Undo")
  tab.reload()
  expect tab.value(vera) == "225"
}

test "a slide or a tap sets the spin as one step, and a swipe between them costs no Redo" {
  tab = open_phone()
  expect not swipe(tab, spin, 0.43, 0.34 * tab.bounding_box(spin).width, 0.0)
  expect tab.value(spin) == "25"
  tab.press("ctrl+z")
  expect tab.value(spin) == "20" and tab.is_disabled("Undo")
  expect swipe(tab, spin, 0.25, 0.0, -120.0) and tab.value(spin) == "20"
  tab.press("ctrl+shift+z")
  expect tab.value(spin) == "25"
  expect not swipe(tab, spin, 0.25, 0.0, 0.0) and tab.value(spin) == "17"
  tab.press("ctrl+z")
  expect tab.value(spin) == "25"
}

// Own Act has every kind of control. It's given a step to undo and one to redo.
fn open_busy_phone() -> BrowserTab {
  tab = open_phone()
  open_act(tab, "Own Act")
  for rpm in ["21", "22"] { tab.type(spin, rpm) }
  tab.press("ctrl+z")
  tab
}

fn expect_untouched(tab: BrowserTab, saved: Text?, planned: Str) {
  expect plan_in(tab) == planned and stored_save(tab) == saved
  expect tab.value(spin) == "21" and tab.is_enabled("Redo")
}

const starts = [
  spin, vera, "Bruno's release angle", "Cushion", "Meters up", "Place", "Soloist", "Chalk",
  "Undo", "Redo", ".seats li:first-child .seat", ".releases li:first-child .who",
]

test "from any control, a swipe that scrolls leaves the plan, the save, Undo and Redo" {
  set_time_limit(120s)
  var rng = random.new(each(1, 2))
  tab = open_busy_phone()
  (saved, planned) = (stored_save(tab), plan_in(tab))
  for start in starts {
    target: Text = if start.starts_with(".") { css(start) } else { start }
    tab.hover(target)
    down = if scrolled(tab) > 100.0 { 90.0 } else { -90.0 }

    // It slants toward the middle, so as to stay on the screen.
    share = 0.1 + 0.8 * rng.float()
    box = tab.bounding_box(target)
    slant = 60.0 * rng.float() * if box.x + share * box.width < 195.0 { 1.0 } else { -1.0 }
    expect swipe(tab, target, share, slant, down)
    expect_untouched(tab, saved, planned)
  }

  for _ in 0..2 { tab.press("ctrl+shift+z") }
  expect tab.value(spin) == "22"
  for _ in 0..2 { tab.press("ctrl+z") }
  expect tab.value(spin) == "20" and tab.is_disabled("Undo")
}

test "nor does a second finger that lands on a slider during a scroll, or an interrupted slide" {
  tab = open_busy_phone()
  (saved, planned) = (stored_save(tab), plan_in(tab))
  tab.finger_down(spin, 30.0, 10.0)
  if each(true, false) {
    tab.finger_move(spin, 30.0, -80.0)
    tab.finger_down(vera, 20.0, 10.0, finger: 2)
    tab.finger_move(vera, 100.0, 10.0, finger: 2)
    for finger in [2, 1] { tab.finger_up(finger: finger) }
  } else {
    tab.finger_move(spin, 200.0, 10.0)
    expect tab.value(spin) != "21"
    tab.cancel_touch()
  }

  expect_untouched(tab, saved, planned)
  tab.press_in(spin, "left")
  expect tab.value(spin) == "20"
}
