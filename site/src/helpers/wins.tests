// Wins Own Act by the controls, and tells whether it has been won.
import test_tabs { BrowserTab, css }
import ./controls { earn, open_own_act, place, set_marks }

// These two make samples.wide_layout and samples.wide_plan.
pub fn widen(tab: BrowserTab) {
  place(tab, "A", "-9.8", "2.4")
  place(tab, "B", "-6.7", "1.7")
}

pub fn aim_wide(tab: BrowserTab) { set_marks(tab, [("Ada", 67), ("Bruno", 345)]) }

pub fn open_won_act() -> BrowserTab {
  tab = open_own_act()
  widen(tab)
  aim_wide(tab)
  expect earn(tab) == "3 stars"
  tab
}

pub const no_advice = "Olga has no advice until this layout has three stars."

// Share and Ask Olga are both disabled, and each says why.
pub fn is_locked(tab: BrowserTab) -> Bool {
  tab.is_disabled("Share")
    and tab.is_disabled("Ask Olga")
    and tab.texts(css(".reason")) == ["Earn three stars in this layout to share it.", no_advice]
}
