// Reads the canvas and points at it, in meters.
import test_tabs { BrowserTab, css }
import ./controls { place }
import ../rules/band { Musician }

pub const stage = css("canvas#stage")

pub const gold = "#f5bf4b"
pub const crimson = "#d1304a"

// The canvas is 26 m wide, and its top left corner is at (-13, 14.1).
pub fn pixel(tab: BrowserTab, x: F64, y: F64) -> (F64, F64) {
  scale = tab.bounding_box(stage).width / 26.0
  ((x + 13.0) * scale, (14.1 - y) * scale)
}

pub fn color_at(tab: BrowserTab, x: F64, y: F64) -> Text {
  (left, top) = pixel(tab, x, y)
  color = tab.color_at(stage, left, top)
  "#{color.r.hex(2)}{color.g.hex(2)}{color.b.hex(2)}"
}

// Whose color the canvas has at a point.
pub fn owner_at(tab: BrowserTab, x: F64, y: F64) -> Text {
  color = color_at(tab, x, y)
  Musician.all.first_where(musician => musician.color == color)?.nickname else "nobody"
}

// Reads the caps that hang under the resting pole, from left to right.
pub fn riders(tab: BrowserTab) -> Text {
  [-3.5, -2.5, -1.5, 1.5, 2.5, 3.5].map(x => owner_at(tab, x + 0.08, 7.72)).join(" ")
}

pub fn point(tab: BrowserTab, x: F64, y: F64) {
  (left, top) = pixel(tab, x, y)
  tab.point_at(stage, left, top)
}

// Presses at the first point, and moves through the rest without letting go.
pub fn drag_through(tab: BrowserTab, points: [(F64, F64)]) {
  for index, place in points {
    point(tab, place.0, place.1)
    if index == 0 { tab.pointer_down() }
  }
}

// In the opening plan, Vera circles (0.02, 8) at 3.48 m, and her mark is at 225 degrees.
pub const veras_mark = (-2.437, 10.459)
pub const top_of_circle = (0.022, 11.478)
