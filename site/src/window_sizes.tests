// How the page fits windows of every size, and what can be seen at once in a small one.
import test_tabs { BrowserTab, css, open_blank_tab, open_tab, role }
import ./helpers/canvas { stage }
import ./helpers/controls { earn, open_act, perform }
import ./helpers/links { first_link, link_to, second_link, wide_parcel }
import ./helpers/wins { aim_wide, widen }

with test_tabs

const main_button = css(".main-button")

// Phones and tablets both ways up, halves of a laptop's screen, and wide windows that are low.
const windows = [
  (320, 568), (390, 700), (700, 760), (768, 1024), (960, 1000),
  (568, 320), (667, 375), (844, 390), (900, 700), (960, 600),
  (1024, 740), (1280, 400), (1280, 600), (1366, 650), (1920, 1000),
]

fn is_in_view(tab: BrowserTab, target: Str, window_height: Int) -> Bool {
  box = tab.bounding_box(target)
  box.y.round() >= 0.0 and (box.y + box.height).round() <= F64(window_height)
}

test "an act that's started from the foot of a narrow window can be seen" {
  tab = open_tab("/")
  tab.resize(900, 700)
  tab.focus("Bruno's release angle")
  tab.click("Start the act")
  expect is_in_view(tab, stage, 700)
}

test "a phone on its side shows why an order of release is refused" {
  tab = open_tab("/")
  tab.resize(844, 390)
  tab.focus("Move Ada's turn")
  for key in ["space", "up", "space"] { tab.press(key) }
  expect tab.is_disabled("Start the act") and is_in_view(tab, role(:alert), 390)
}

fn expect_stage_in_view(tab: BrowserTab, window_height: Int) {
  expect is_in_view(tab, stage, window_height)
  expect not tab.bounding_box(stage).overlaps(tab.bounding_box(main_button))
  expect not tab.overflows_horizontally(css("html, .panel"))
}

test "in any window, the whole stage stays in view, and so does a refusal's reason" {
  set_time_limit(120s)
  (width, height) = each(windows)
  tab = open_tab("/")
  tab.resize(width, height)
  expect_stage_in_view(tab, height)

  tab.type("Starting spin", "28")
  tab.scroll_by(css(".tools"), 0.0, 5000.0)
  expect is_in_view(tab, main_button, height) and is_in_view(tab, role(:alert), height)
  expect_stage_in_view(tab, height)

  tab.click("Undo")
  tab.click("Start the act")
  expect_stage_in_view(tab, height)
}

test "Tab doesn't go to a slider that's hidden under the start button" {
  tab = open_tab("/")
  tab.resize(768, 1024)
  tab.press_in("Move Vera's turn", "tab")
  expect not tab.bounding_box("Vera's release angle").overlaps(tab.bounding_box(main_button))
}

test "wherever the controls scroll, each one is in the clear when the keys reach it" {
  set_time_limit(120s)
  (width, height) = each((390, 700), (768, 1024), (844, 390), (1280, 600))
  tab = open_tab("/")
  tab.resize(width, height)
  tab.focus("Move Pip's seat")
  for (key, last) in [("tab", "Ask Olga"), ("shift+tab", "Move Pip's seat")] {
    for _ in 0..19 {
      tab.press(key)
      focused = tab.bounding_box(css(":focus"))
      expect is_in_view(tab, css(":focus"), height)
      expect not tab.bounding_boxes(css("#stage, .main-button")).any(box => box.overlaps(focused))
    }

    expect tab.is_focused(last)
  }
}

const olgas_message = "Olga has set the seats, the order and the spin. The aiming is up to you."

// The marks and cushions are all on the stage, so the message has to be clear of the whole of it.
fn expect_in_the_clear(tab: BrowserTab, message: Str, window_height: Int) {
  found = tab.bounding_boxes(css("body *", text: message))
  box = found.last() else panic("the message isn't shown")
  expect box.height > 0.0 and box.y >= 0.0 and box.y + box.height <= F64(window_height)
  expect not tab.overflows_horizontally(css("html, .panel"))
  expect not tab.bounding_boxes(css("button, input, li, #stage")).any(it => it.overlaps(box))
}

test "Olga's message is in sight, and covers no control, mark or cushion" {
  (width, height) = each((390, 800), (768, 1024), (1366, 800))
  tab = open_tab("/")
  tab.resize(width, height)
  tab.click("Ask Olga")
  expect_in_the_clear(tab, olgas_message, height)
}

test "in any window, Olga's message is in the clear, and the stage stays in view" {
  set_time_limit(120s)
  (width, height) = each(windows)
  tab = open_tab("/")
  tab.resize(width, height)
  tab.click("Ask Olga")
  expect_in_the_clear(tab, olgas_message, height)
  expect_stage_in_view(tab, height)

  // Nor has it pushed the way back from her advice under the start button.
  expect is_in_view(tab, "Undo", height)
  expect not tab.bounding_box("Undo").overlaps(tab.bounding_box(main_button))
}

test "in any window, word of a damaged save is in the clear, even after a reload from the foot" {
  set_time_limit(120s)
  (width, height) = each(windows)
  tab = open_tab("/")
  tab.resize(width, height)
  tab.focus("Ask Olga")
  tab.store(:local, "progress", "oops", is_heard: false)
  tab.reload()
  expect_in_the_clear(tab, "Your save couldn't be read, so every act starts afresh.", height)
  expect_stage_in_view(tab, height)
}

test "in any window, the tabs of seven acts and Own Act fit, and word of a bad link is in the clear" {
  set_time_limit(120s)
  (width, height) = each(windows)
  tab = open_tab(first_link)
  tab.resize(width, height)
  open_act(tab, "Own Act")
  expect not tab.overflows_horizontally(css("[role=tablist], [role=tab], .fields label"))
  expect_stage_in_view(tab, height)
  tab.scroll_by(css(".tools"), 0.0, 5000.0)
  expect_stage_in_view(tab, height)

  tab.visit(link_to(wide_parcel.replace(`"spin":20`, `"spin":28`)))
  expect_in_the_clear(tab, tab.texts(role(:alert))[0], height)
  expect_stage_in_view(tab, height)
}

test "on a phone, every act's tab can be tapped, and an act can be built, shared and replaced" {
  set_time_limit(120s)
  tab = open_blank_tab()
  tab.add_touch_screen()
  tab.resize(390, 800)
  tab.visit(first_link)
  for number in [1, 2, 3, 4, 5, 7, 6] {
    act = css("[role=tab]:nth-of-type({number})")
    tab.tap(act)
    expect tab.attribute(act, "aria-selected") == "true"
  }

  widen(tab)
  aim_wide(tab)
  expect earn(tab) == "3 stars"
  tab.focus("Share")
  tab.tap("Share")
  expect tab.value("Link copied").ends_with(first_link) and is_in_view(tab, "Link copied", 800)
  expect not tab.overflows_horizontally(css("html, .panel, [role=tablist]"))
  tab.visit(second_link)
  tab.tap("Replace it")
  expect tab.texts(css(".solo b")) == ["Bruno"]
}

test "the page fits a phone, a tablet and a laptop" {
  tab = open_tab("/")
  tab.resize(each(360, 700, 1024), 760)
  expect not tab.overflows_horizontally(css("html, .seats li, .tools"))
  perform(tab)
  expect not tab.overflows_horizontally(css("html"))
}
