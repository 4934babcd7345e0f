// What the page tests share, to work the canvas in meters.
import codec
import test_tabs { BrowserTab, css, open_blank_tab, open_tab }
import ./rules/band { Musician }

pub const stage = css("canvas#stage")

// The canvas is 26 m wide, and its top left corner is at (-13, 14.1).
pub fn pixel(tab: BrowserTab, x: F64, y: F64) -> (F64, F64) {
  scale = tab.bounding_box(stage).width / 26.0
  ((x + 13.0) * scale, (14.1 - y) * scale)
}

pub fn color_at(tab: BrowserTab, x: F64, y: F64) -> Text {
  (left, top) = pixel(tab, x, y)
  color = tab.color_at(stage, left, top)
  "#{color.r.hex(2)}{color.g.hex(2)}{color.b.hex(2)}"
}

// Whose color the canvas has at a point.
pub fn owner_at(tab: BrowserTab, x: F64, y: F64) -> Text {
  color = color_at(tab, x, y)
  Musician.all.first_where(musician => musician.color == color)?.nickname else "nobody"
}

// Reads the caps that hang under the resting pole, from left to right.
pub fn riders(tab: BrowserTab) -> Text {
  [-3.5, -2.5, -1.5, 1.5, 2.5, 3.5].map(x => owner_at(tab, x + 0.08, 7.72)).join(" ")
}

pub fn point(tab: BrowserTab, x: F64, y: F64) {
  (left, top) = pixel(tab, x, y)
  tab.point_at(stage, left, top)
}

// Presses at the first point, and moves through the rest without letting go.
pub fn drag_through(tab: BrowserTab, points: [(F64, F64)]) {
  for index, place in points {
    point(tab, place.0, place.1)
    if index == 0 { tab.pointer_down() }
  }
}

// In the opening plan, Vera circles (0.02, 8) at 3.48 m, and her mark is at 225 degrees.
pub const veras_mark = (-2.437, 10.459)
pub const top_of_circle = (0.022, 11.478)

// Opens the page in a browser that has this text as its saved progress.
pub fn open_saved(text: Str) -> BrowserTab {
  tab = open_blank_tab()
  tab.store(:local, "progress", text)
  tab.visit("/")
  tab
}

pub fn open_act(tab: BrowserTab, title: Str) { tab.click(css("[role=tab]", showing: title)) }

pub fn best_stars(tab: BrowserTab, act_number: Int) -> Text {
  tab.name_of(css("[role=tab]:nth-of-type({act_number}) .stars"))
}

pub fn plan_in(tab: BrowserTab) -> Text { tab.texts(css(".seat b, output, .who")).join(", ") }

pub fn set_marks(tab: BrowserTab, marks: [(Str, Int)]) {
  for (name, angle) in marks { tab.type("{name}'s release angle", "{angle}") }
}

pub fn perform(tab: BrowserTab) {
  tab.click("Start the act")
  tab.click("Skip to the result")
}

// Presses a slider at the first share of its width, and moves through the rest without letting go.
pub fn slide_through(tab: BrowserTab, slider: Str, shares: [F64]) {
  box = tab.bounding_box(slider)
  for index, share in shares {
    tab.point_at(slider, box.width * share, box.height / 2.0)
    if index == 0 { tab.pointer_down() }
  }
}

pub fn open_own_act(browser: Str = "tab") -> BrowserTab {
  tab = open_tab("/", browser: browser)
  open_act(tab, "Own Act")
  tab
}

pub fn place(tab: BrowserTab, letter: Str, across: Str, up: Str) {
  tab.type("Cushion", letter)
  tab.type("Meters right", across)
  tab.type("Meters up", up)
  tab.press("enter")
}

pub fn place_of(tab: BrowserTab, letter: Str) -> Text {
  tab.type("Cushion", letter)
  "{tab.value("Meters right")}, {tab.value("Meters up")}"
}

// These two make samples.wide_layout and samples.wide_plan.
pub fn widen(tab: BrowserTab) {
  place(tab, "A", "-9.8", "2.4")
  place(tab, "B", "-6.7", "1.7")
}

pub fn aim_wide(tab: BrowserTab) { set_marks(tab, [("Ada", 67), ("Bruno", 345)]) }

// Performs the act, goes back to the plan, and gives what the verdict awarded.
pub fn earn(tab: BrowserTab) -> Text {
  perform(tab)
  stars = tab.name_of(css(".verdict .stars"))
  tab.click("Back to the plan")
  stars
}

pub fn open_won_act() -> BrowserTab {
  tab = open_own_act()
  widen(tab)
  aim_wide(tab)
  expect earn(tab) == "3 stars"
  tab
}

// What a link to the wide layout carries. It's spelled out, since links that have been sent must go
// on working.
pub const wide_parcel = `{"spots":[{"x":-98,"y":24},{"x":-67,"y":17},{"x":-25,"y":10},`
  + `{"x":25,"y":10},{"x":50,"y":17},{"x":75,"y":24}],`
  + `"soloist":"piccolo","gold_cushion":0,"chalk":100,"plan":{`
  + `"seating":{"musicians":["piccolo","trumpet","tuba","drum","accordion","fiddle"]},`
  + `"order":{"musicians":["fiddle","piccolo","accordion","trumpet","drum","tuba"]},`
  + `"spin":20,"marks":[135,225,120,67,235,345]}}`

pub fn link_to(parcel: Str) -> Text { "/#act={codec.base64_url(parcel)}" }

pub const first_link = link_to(wide_parcel)

// This has Bruno as the soloist, and D as the gold cushion.
pub const second_link =
  link_to(wide_parcel.replace(`"piccolo","gold_cushion":0`, `"tuba","gold_cushion":3`))
