// What can be seen at once, in a window that's too small for the whole page.
import test_tabs { BrowserTab, open_tab, role }
import ./driving { stage }

with test_tabs

fn is_in_view(tab: BrowserTab, target: Str, window_height: Int) -> Bool {
  box = tab.bounding_box(target)
  box.y.round() >= 0.0 and (box.y + box.height).round() <= F64(window_height)
}

test "an act that's started from the foot of a narrow window can be seen" {
  tab = open_tab("/")
  tab.resize(900, 700)
  tab.focus("Bruno's release angle")
  tab.click("Start the act")
  expect is_in_view(tab, stage, 700)
}

test "a phone on its side shows why an order of release is refused" {
  tab = open_tab("/")
  tab.resize(844, 390)
  tab.focus("Move Ada's turn")
  for key in ["space", "up", "space"] { tab.press(key) }
  expect tab.is_disabled("Start the act") and is_in_view(tab, role(:alert), 390)
}
