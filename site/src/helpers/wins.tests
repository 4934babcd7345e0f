// Gets three stars by the controls.
import test_tabs { BrowserTab }
import ./controls { earn, open_own_act, place, set_marks }

// These two make samples.wide_layout and samples.wide_plan.
pub fn widen(tab: BrowserTab) {
  place(tab, "A", "-9.8", "2.4")
  place(tab, "B", "-6.7", "1.7")
}

pub fn aim_wide(tab: BrowserTab) { set_marks(tab, [("Ada", 67), ("Bruno", 345)]) }

pub fn open_won_act() -> BrowserTab {
  tab = open_own_act()
  widen(tab)
  aim_wide(tab)
  expect earn(tab) == "3 stars"
  tab
}
