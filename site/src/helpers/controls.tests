// Works the controls round the stage, and reads what they show.
import test_tabs { BrowserTab, css, open_tab }
import ../rules/acts { opening_plan }
import ../rules/plan { Angle }

pub fn open_act(tab: BrowserTab, title: Str) { tab.click(css("[role=tab]", showing: title)) }

pub fn open_own_act(browser: Str = "tab") -> BrowserTab {
  tab = open_tab("/", browser: browser)
  open_act(tab, "Own Act")
  tab
}

pub fn best_stars(tab: BrowserTab, act_number: Int) -> Text {
  tab.name_of(css("[role=tab]:nth-of-type({act_number}) .stars"))
}

pub fn plan_in(tab: BrowserTab) -> Text { tab.texts(css(".seat b, output, .who")).join(", ") }

pub fn set_marks(tab: BrowserTab, marks: [(Str, Int)]) {
  for (name, angle) in marks { tab.type("{name}'s release angle", "{angle}") }
}

// Sets every mark, from a list like a plan's.
pub fn aim(tab: BrowserTab, marks: [Angle; 6]) {
  set_marks(tab, opening_plan.order.musicians.map(it => (it.nickname, Int(marks[Int(it)]))))
}

// Presses a slider at the first share of its width, and moves through the rest without letting go.
pub fn slide_through(tab: BrowserTab, slider: Str, shares: [F64]) {
  box = tab.bounding_box(slider)
  for index, share in shares {
    tab.point_at(slider, box.width * share, box.height / 2.0)
    if index == 0 { tab.pointer_down() }
  }
}

pub fn place(tab: BrowserTab, letter: Str, across: Str, up: Str) {
  tab.type("Cushion", letter)
  tab.type("Meters right", across)
  tab.type("Meters up", up)
  tab.press("enter")
}

pub fn place_of(tab: BrowserTab, letter: Str) -> Text {
  tab.type("Cushion", letter)
  "{tab.value("Meters right")}, {tab.value("Meters up")}"
}

pub fn perform(tab: BrowserTab) {
  tab.click("Start the act")
  tab.click("Skip to the result")
}

// Performs the act, goes back to the plan, and gives what the verdict awarded.
pub fn earn(tab: BrowserTab) -> Text {
  perform(tab)
  stars = tab.name_of(css(".verdict .stars"))
  tab.click("Back to the plan")
  stars
}
