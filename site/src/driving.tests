// What the page tests share, to work the canvas in meters.
import test_tabs { BrowserTab, css }
import ./rules/band { Musician }

pub const stage = css("canvas#stage")

// The canvas is 26 m wide, and its top left corner is at (-13, 14.1).
pub fn pixel(tab: BrowserTab, x: F64, y: F64) -> (F64, F64) {
  scale = tab.bounding_box(stage).width / 26.0
  ((x + 13.0) * scale, (14.1 - y) * scale)
}

pub fn color_at(tab: BrowserTab, x: F64, y: F64) -> Text {
  (left, top) = pixel(tab, x, y)
  color = tab.color_at(stage, left, top)
  "#{color.r.hex(2)}{color.g.hex(2)}{color.b.hex(2)}"
}

// Whose color the canvas has at a point.
pub fn owner_at(tab: BrowserTab, x: F64, y: F64) -> Text {
  color = color_at(tab, x, y)
  Musician.all.first_where(musician => musician.color == color)?.nickname else "nobody"
}

// Reads the caps that hang under the resting pole, from left to right.
pub fn riders(tab: BrowserTab) -> Text {
  [-3.5, -2.5, -1.5, 1.5, 2.5, 3.5].map(x => owner_at(tab, x + 0.08, 7.72)).join(" ")
}
