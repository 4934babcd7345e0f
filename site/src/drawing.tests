// These read the picture back, and compare it with positions that were worked out separately.
import json
import test_tabs { BrowserTab, css, open_tab, wait }
import ./helpers/canvas { color_at, crimson, gold, owner_at, pixel, riders, stage }
import ./helpers/controls { open_act, perform }
import ./helpers/saves { open_saved }
import ./rules/progress { Progress }
import ./rules/samples { high_plan }

with test_tabs

const iron = "#6f6a88"
const cream = "#fff3dc"

fn is_near(tab: BrowserTab, name: Str, x: F64, y: F64) -> Bool {
  steps = [0.0, -0.25, 0.25, -0.5, 0.5]
  steps.any(across => steps.any(up => owner_at(tab, x + across, y + up) == name))
}

test "the cushions are drawn where they catch, and the soloist's is gold" {
  tab = open_tab("/")
  expect color_at(tab, -7.5, 2.2) == gold
  expect color_at(tab, 7.5, 2.2) == crimson and color_at(tab, 8.2, 2.2) == crimson
  expect color_at(tab, 8.45, 2.2) != crimson
}

test "the band hangs from the pole as it's seated" {
  expect riders(open_tab("/")) == "Pip Tito Bruno Dot Ada Vera"
}

// At 4 s, Vera is 1.125 s out from (-2.44, 10.46), which she left at 5.15 m/s each way.
test "a flyer is drawn on her arc" {
  tab = open_tab("/")
  tab.set_frame_rate(10)
  tab.click("Start the act")
  expect not is_near(tab, "Vera", 3.36, 10.05)
  wait(4s)
  expect is_near(tab, "Vera", 3.36, 10.05)
}

test "the six departures carry the pole's middle to (0.75, 7.03)" {
  tab = open_tab("/")
  tab.set_frame_rate(5)
  perform(tab)
  wait(3s)
  expect color_at(tab, 0.75 + 4.25, 6.85) == iron and color_at(tab, 0.75 - 4.25, 6.85) == iron
}

test "a replay closes in on the corner where the miss comes down" {
  tab = open_tab("/")
  tab.set_frame_rate(5)
  perform(tab)
  expect color_at(tab, -3.65, 4.79) != gold
  tab.click("Replay Pip's miss")
  wait(6s)
  expect color_at(tab, -3.65, 4.79) == gold
}

fn open_high_plan() -> BrowserTab {
  var saved = Progress {}
  saved.plans[:rehearsal] = high_plan()
  tab = open_saved(json.encode(saved))
  tab.set_frame_rate(8)
  tab
}

// She peaks near the middle of the ring, so this looks down the middle of the picture's top half.
fn shows_vera_aloft(tab: BrowserTab) -> Bool {
  [12.75, 11.5, 10.25, 9.0, 7.75].any(y => is_near(tab, "Vera", -0.25, y))
}

test "the view pulls back for a high flyer, and returns for the bandstand" {
  set_time_limit(120s)
  tab = open_high_plan()
  tab.click("Start the act")
  wait(6.85s)
  expect shows_vera_aloft(tab) and color_at(tab, -7.5, 2.2) != gold

  // A new size wipes the canvas, so any edge that's left bare would be clear.
  tab.resize(1100, 800)
  wait(0.2s)
  for (x, y) in [(-12.9, -1.4), (12.9, 0.0), (-12.9, 6.0), (12.9, 13.0), (0.0, 13.0)] {
    (left, top) = pixel(tab, x, y)
    expect tab.color_at(stage, left, top).a == 255
  }

  wait(2s)
  expect color_at(tab, -7.5, 2.2) == gold
  expect tab.texts(css(".roll-call p"))[4..]
    == ["Vera fell 0.4 m right of cushion D", "Ada sat on cushion F"]
}

test "a replay follows a high flyer to the top of her flight" {
  set_time_limit(120s)
  tab = open_high_plan()
  perform(tab)
  tab.click("Replay Vera's miss")
  wait(4.5s)
  expect shows_vera_aloft(tab)

  // On a phone, the caption comes a long way down the picture, and she's below it.
  tab.resize(390, 800)
  wait(0.2s)
  (caption, picture) = (tab.bounding_box(css(".caption")), tab.bounding_box(stage))
  foot = 14.1 - 15.6 * (caption.y + caption.height - picture.y) / picture.height
  expect not is_near(tab, "Vera", 0.0, foot + 0.5) and is_near(tab, "Vera", 0.0, foot - 2.0)
}

test "the finale's chalk stops halfway" {
  tab = open_tab("/")
  open_act(tab, "Grand Finale")
  tab.type("Vera's release angle", "270")

  // Half of her 1.53 s fall takes her to (5.6, 8.61).
  expect owner_at(tab, 5.6, 8.61) == "Vera" and not is_near(tab, "Vera", 7.3, 6.6)

  // A whole sketch would end in a ring here.
  expect owner_at(tab, 11.17, -0.14) == "nobody"
}

test "a gauge fills toward the heavier end, by its share of the limit" {
  tab = open_tab("/")
  gauge = tab.bounding_boxes(css(".gauge"))[1]
  bar = tab.bounding_boxes(css(".gauge div"))[1]

  // Vera leaves a lean of 160 to the left, which is half of the limit.
  expect bar.x.is_near(gauge.x + gauge.width / 4.0, 0.5)
    and bar.width.is_near(gauge.width / 4.0, 0.5)
}

test "the arrows point up on the left and down on the right, until the act starts" {
  tab = open_tab("/")
  open_act(tab, each("Rehearsal", "Grand Finale"))

  // These are just off the arcs' ends, where only a head is wide enough to reach.
  corners = [(-5.03, 1.55), (5.03, -1.55), (-5.03, -1.55), (5.03, 1.55)]
  expect corners.map(((x, y)) => color_at(tab, x, 8.0 + y) == cream) == [true, true, false, false]
  tab.click("Start the act")
  expect color_at(tab, -5.03, 9.55) != cream
}

// They come down on E at 4.33 and 5.29 m.
test "Bruno's sketch is crossed out, and Dot's isn't, for as long as she gets there first" {
  tab = open_tab("/")
  expect owner_at(tab, 4.03, 1.4) == "Bruno" and owner_at(tab, 4.63, 1.4) == "Bruno"
  expect owner_at(tab, 4.99, 1.4) == "nobody" and owner_at(tab, 5.29, 1.55) == "Dot"
  tab.type("Dot's release angle", "180")
  expect owner_at(tab, 4.03, 1.4) == "nobody" and owner_at(tab, 4.63, 1.4) == "nobody"
}
