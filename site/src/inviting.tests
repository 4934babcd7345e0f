// Opening a friend's link as Guest Act. Visiting one changes just the fragment, with no reload, as
// pasting it into the address bar does.
import test_tabs { BrowserTab, css, open_tab, role }
import ./helpers/canvas { color_at, drag_through, gold }
import ./helpers/controls { best_stars, earn, open_act, perform }
import ./helpers/links { first_link, link_to, second_link, wide_parcel }
import ./helpers/saves { saved_text, stored_save }
import ./helpers/wins { aim_wide, widen }

with test_tabs

const question = css("dialog.confirm")

fn shown(tab: BrowserTab) -> Text {
  (act, soloist) = (tab.name_of(css("[aria-selected=true]")), tab.texts(css(".solo b"))[0])
  "{act}, {soloist}, {tab.value("Ada's release angle")}"
}

fn win_first_link() -> BrowserTab {
  tab = open_tab(first_link)
  aim_wide(tab)
  expect earn(tab) == "3 stars"
  tab
}

test "a link opens as a seventh act, which is saved, and whose layout can't be edited" {
  tab = open_tab(first_link)
  expect tab.address() == "/" and shown(tab) == "Guest Act 0 stars, Pip, 262"
  tab.reload()
  expect tab.count(role(:tab)) == 7 and shown(tab) == "Guest Act 0 stars, Pip, 262"
  drag_through(tab, [(-9.8, 2.2), (-10.0, 6.0)])
  tab.pointer_up()
  expect color_at(tab, -10.4, 2.2) == gold and tab.is_disabled("Undo")
  expect tab.count(css(".workshop")) == 0 and tab.count(role(:alert)) == 0
}

test "Olga gives the sender's plan but not its marks, and the stars are Guest Act's alone" {
  tab = open_tab(first_link)
  tab.type("Starting spin", "24")
  tab.click("Ask Olga")
  expect tab.value("Starting spin") == "20" and tab.value("Ada's release angle") == "262"
  aim_wide(tab)
  expect earn(tab) == "3 stars"
  open_act(tab, "Own Act")
  widen(tab)
  expect best_stars(tab, 6) == "0 stars" and tab.is_disabled("Share")
  perform(tab)
  tab.click("Next act")
  expect shown(tab) == "Guest Act 3 stars, Pip, 67" and best_stars(tab, 6) == "1 star"
}

test "a link to the layout that's there just opens it, even with another plan" {
  tab = win_first_link()
  saved = stored_save(tab)
  open_act(tab, "Staircase")
  tab.visit(each(first_link, link_to(wide_parcel.replace("345", "344"))))
  expect tab.count(question) == 0 and shown(tab) == "Guest Act 3 stars, Pip, 67"
  expect stored_save(tab) == saved and tab.is_enabled("Undo")
}

test "another layout asks first, resets the plan and Undo, and costs no stars" {
  tab = win_first_link()
  saved = stored_save(tab)
  tab.visit(second_link)
  tab.click("Keep it")
  expect stored_save(tab) == saved and tab.is_enabled("Undo")
  tab.reload()
  expect tab.count(question) == 0 and shown(tab) == "Guest Act 3 stars, Pip, 67"

  tab.type("Starting spin", "16")
  tab.visit(second_link)
  tab.click("Replace it")
  expect shown(tab) == "Guest Act 0 stars, Bruno, 262" and tab.is_disabled("Undo")

  // A link that hasn't been answered is still there after a reload.
  tab.visit(first_link)
  tab.reload()
  expect tab.count(question) == 1
  tab.click("Replace it")
  expect shown(tab) == "Guest Act 3 stars, Pip, 262" and tab.address() == "/"
}

test "a show goes on if Guest Act is kept, and ends if it's replaced" {
  tab = open_tab(first_link)
  open_act(tab, "Rehearsal")
  tab.click("Start the act")
  tab.visit(second_link)
  tab.click("Keep it")
  expect tab.is_visible("Silence, please!")
    and tab.has_text(css("[aria-selected=true]"), "Rehearsal")
  tab.visit(second_link)
  tab.click("Replace it")
  expect tab.count(css(".verdict")) == 0 and tab.is_enabled("Start the act")
  expect shown(tab) == "Guest Act 0 stars, Bruno, 262"
}

test "a link that comes during a question takes its place" {
  tab = open_tab(first_link)
  tab.visit(link_to(wide_parcel.replace(":100", ":50")))
  tab.visit(second_link)
  tab.click("Replace it")
  expect shown(tab) == "Guest Act 0 stars, Bruno, 262" and tab.count(question) == 0
}

test "a bad link changes nothing, says why, and is gone after a reload" {
  set_time_limit(120s)
  tab = open_tab(each("/", second_link))
  (before, saved) = (shown(tab), stored_save(tab))
  for (address, reason) in [
    (
      Text(first_link[..first_link.size / 2]),
      "That link can't be read. It may have been cut short.",
    ),
    (
      link_to(wide_parcel.replace("67,235,345", "262,235,275")),
      "That link's plan earns 1 star, and needs 3.",
    ),
    (
      link_to(wide_parcel.replace(`"spin":20`, `"spin":28`)),
      "Olga refuses that link's plan. Once Ada lets go, the pole leans 195 kg·m left. At 28 rpm, Olga's limit is 160.",
    ),
    (
      link_to(wide_parcel.replace(":50", ":56")),
      "That link has a forbidden layout. E at (5.6, 1.7) is too near F. Keep 2.0 m apart sideways.",
    ),
  ] {
    tab.visit(address)
    expect tab.texts(role(:alert)) == ["{reason} Nothing was changed."]
    expect shown(tab) == before and stored_save(tab) == saved
  }

  tab.reload()
  expect tab.count(role(:alert)) == 0
}

test "a show's stars go to its own layout, though another window replaces Guest Act" {
  one = open_tab(first_link)
  aim_wide(one)
  one.click("Start the act")
  other = open_tab(second_link)
  other.click("Replace it")
  for button in ["Skip to the result", "Back to the plan"] { one.click(button) }
  expect shown(one) == "Guest Act 0 stars, Bruno, 262" and one.is_disabled("Undo")
  other.visit(first_link)
  other.click("Replace it")
  expect shown(one) == "Guest Act 3 stars, Pip, 262"
}

test "a link asks before replacing a Guest Act that this window hasn't yet heard of" {
  theirs = stored_save(open_tab(first_link, browser: "other"))
  tab = open_tab("/")
  tab.store(:local, "progress", theirs, is_heard: false)
  tab.visit(second_link)
  expect tab.count(question) == 1
}

test "damage that removes Guest Act while it's open leads to Rehearsal, and costs no stars" {
  tab = win_first_link()
  saved = saved_text(tab)
  tab.store(:local, "progress", saved.replace(`{"layout":`, `{"x":`))
  expect tab.count(role(:tab)) == 6 and shown(tab) == "Rehearsal 0 stars, Pip, 262"
  expect tab.texts(role(:alert)) == ["Your save was damaged. Guest Act was lost."]
  tab.visit(first_link)
  expect shown(tab) == "Guest Act 3 stars, Pip, 262" and tab.is_disabled("Undo")
}

test "a link opens, and costs no stars, when nothing can be saved" {
  tab = open_tab(first_link)
  tab.set_storage_full(true)
  aim_wide(tab)
  for button in ["Start the act", "Skip to the result"] { tab.press_in(button, "enter") }
  for address in [second_link, first_link] {
    tab.visit(address)
    tab.press_in("Replace it", "enter")
  }

  expect shown(tab) == "Guest Act 3 stars, Pip, 262"
}
