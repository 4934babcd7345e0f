// These read the picture back, and compare it with positions that were worked out separately.
import test_tabs { BrowserTab, css, open_tab, wait }
import ./driving { color_at, open_act, owner_at, perform }

with test_tabs

const iron = "#6f6a88"
const gold = "#f5bf4b"

fn is_near(tab: BrowserTab, name: Str, x: F64, y: F64) -> Bool {
  steps = [0.0, -0.25, 0.25, -0.5, 0.5]
  steps.any(across => steps.any(up => owner_at(tab, x + across, y + up) == name))
}

// At 4 s, Vera is 1.125 s out from (-2.44, 10.46), which she left at 5.15 m/s each way.
test "a flyer is drawn on her arc" {
  tab = open_tab("/")
  tab.set_frame_rate(10)
  tab.click("Start the act")
  expect not is_near(tab, "Vera", 3.36, 10.05)
  wait(4s)
  expect is_near(tab, "Vera", 3.36, 10.05)
}

test "the six departures carry the pole's middle to (0.75, 7.03)" {
  tab = open_tab("/")
  tab.set_frame_rate(5)
  perform(tab)
  wait(3s)
  expect color_at(tab, 0.75 + 4.25, 6.85) == iron and color_at(tab, 0.75 - 4.25, 6.85) == iron
}

test "a replay closes in on the corner where the miss comes down" {
  tab = open_tab("/")
  tab.set_frame_rate(5)
  perform(tab)
  expect color_at(tab, -3.65, 4.79) != gold
  tab.click("Replay Pip's miss")
  wait(6s)
  expect color_at(tab, -3.65, 4.79) == gold
}

test "the finale's chalk stops halfway" {
  tab = open_tab("/")
  open_act(tab, "Grand Finale")
  tab.type("Vera's release angle", "270")

  // Half of her 1.53 s fall takes her to (5.6, 8.61).
  expect owner_at(tab, 5.6, 8.61) == "Vera" and not is_near(tab, "Vera", 7.3, 6.6)

  // A whole sketch would end in a ring here.
  expect owner_at(tab, 11.17, -0.14) == "nobody"
}

test "a gauge fills toward the heavier end, by its share of the limit" {
  tab = open_tab("/")
  gauge = tab.bounding_boxes(css(".gauge"))[1]
  bar = tab.bounding_boxes(css(".gauge div"))[1]

  // Vera leaves a lean of 160 to the left, which is half of the limit.
  expect bar.x.is_near(gauge.x + gauge.width / 4.0, 0.5)
    and bar.width.is_near(gauge.width / 4.0, 0.5)
}
