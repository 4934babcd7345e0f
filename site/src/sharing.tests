// Share, which makes a link. Opening one is in inviting.tests. No page test can be refused the
// clipboard, so that's in test/no_clipboard.py.
import test_tabs { css }
import ./helpers/controls { earn, open_own_act, place }
import ./helpers/links { first_link }
import ./helpers/wins { aim_wide, is_locked, widen }

with test_tabs

test "Share copies and shows a link with the winning plan, until the layout changes" {
  tab = open_own_act()
  widen(tab)
  aim_wide(tab)
  expect is_locked(tab) and earn(tab) == "3 stars"
  tab.type("Starting spin", "16")
  tab.click("Share")
  shown = tab.value("Link copied")
  expect tab.copied() == shown and shown.starts_with("http") and shown.ends_with(first_link)
  tab.click("Undo")
  tab.type("Chalk", "90%")
  expect tab.is_enabled("Share") and tab.count(css(".share input")) == 0
  place(tab, "A", "-9.4", "2.4")
  expect is_locked(tab) and earn(tab) == "3 stars" and tab.count(css(".share input")) == 0
}
