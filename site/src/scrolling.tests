// A finger that scrolls the page changes nothing, wherever it starts.
import test_tabs { BrowserTab, css, open_blank_tab }

with test_tabs

const spin = "Starting spin"
const vera = "Vera's release angle"

fn open_phone() -> BrowserTab {
  tab = open_blank_tab()
  tab.add_touch_screen()
  tab.resize(390, 800)
  tab.visit("/")
  tab
}

fn scrolled(tab: BrowserTab) -> F64 { -tab.bounding_box(css("html")).y }

// Puts a finger this share of the way along a control, moves it by so many pixels and lifts it.
// Returns whether that scrolled the page.
fn swipe(tab: BrowserTab, target: Str, share: F64, right: F64, down: F64) -> Bool {
  box = tab.bounding_box(target)
  (x, y) = (box.width * share, box.height / 2.0)
  tab.finger_down(target, x, y)
  before = scrolled(tab)
  if (right, down) != (0.0, 0.0) { tab.finger_move(target, x + right, y + down) }
  tab.finger_up()
  scrolled(tab) != before
}

test "a swipe up from Vera's slider scrolls the page, and leaves her mark" {
  tab = open_phone()
  expect swipe(tab, vera, 0.25, 0.0, -120.0)
  expect tab.value(vera) == "225" and tab.is_disabled("Undo")
  tab.reload()
  expect tab.value(vera) == "225"
}

test "a slide or a tap sets the spin as one step, and a swipe between them costs no Redo" {
  tab = open_phone()
  expect not swipe(tab, spin, 0.43, 0.34 * tab.bounding_box(spin).width, 0.0)
  expect tab.value(spin) == "25"
  tab.press("ctrl+z")
  expect tab.value(spin) == "20" and tab.is_disabled("Undo")
  expect swipe(tab, spin, 0.25, 0.0, -120.0) and tab.value(spin) == "20"
  tab.press("ctrl+shift+z")
  expect tab.value(spin) == "25"
  expect not swipe(tab, spin, 0.25, 0.0, 0.0) and tab.value(spin) == "17"
  tab.press("ctrl+z")
  expect tab.value(spin) == "25"
}
