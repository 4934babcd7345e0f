// Changing a won layout a little, without winning it again.
import test_tabs { BrowserTab, css, open_tab, role }
import ./helpers/canvas { drag_through }
import ./helpers/controls { best_stars, earn, open_own_act, place, place_of, plan_in }
import ./helpers/links { link_to, wide_parcel }
import ./helpers/saves { saved_text, stored_save }
import ./helpers/wins { aim_wide, open_won_act, widen }

with test_tabs

// Own Act's stars, given that Share and Ask Olga work just when there are three.
fn stars(tab: BrowserTab) -> Text {
  shown = best_stars(tab, 6)
  for button in ["Share", "Ask Olga"] { expect tab.is_enabled(button) == (shown == "3 stars") }
  shown
}

fn stars_with_a_at(tab: BrowserTab, across: Str, up: Str = "2.4") -> Text {
  place(tab, "A", across, up)
  stars(tab)
}

fn shared_link(tab: BrowserTab) -> Text {
  tab.click("Share")
  "/#{tab.value("Link copied").cut('#').1 else panic("the link has no fragment")}"
}

fn advised_spin(tab: BrowserTab) -> Text {
  tab.click("Ask Olga")
  tab.value("Starting spin")
}

fn has_message(tab: BrowserTab) -> Bool { tab.count(role(:alert)) > 0 }

test "less chalk keeps the stars, through a reload, and the link carries it" {
  tab = open_won_act()
  tab.type("Chalk", "50%")
  link = shared_link(tab)
  expect stars(tab) == "3 stars" and link == link_to(wide_parcel.replace(":100", ":50"))
  tab.reload()
  expect stars(tab) == "3 stars" and shared_link(tab) == link and not has_message(tab)
  friend = open_tab(link, browser: "friend")
  expect friend.name_of(css("[aria-selected=true]")) == "Guest Act 0 stars"
  expect stored_save(friend) is some(saved) and saved.contains(`"chalk":50`)
}

test "small moves keep the winning plan, and leave alone the plan on screen and the other acts" {
  tab = open_won_act()
  tab.type("Starting spin", "24")
  planned = plan_in(tab)
  expect stars_with_a_at(tab, "-9.5", "2.7") == "3 stars"
  expect tab.value("Starting spin") == "24" and plan_in(tab) == planned
  expect advised_spin(tab) == "20"
  place(tab, "B", "-6.9", "1.5")
  expect stars(tab) == "3 stars"
  expect shared_link(tab)
    == link_to(wide_parcel.replace(`-98,"y":24`, `-95,"y":27`).replace(`-67,"y":17`, `-69,"y":15`))
  for act in 1..=5 { expect best_stars(tab, act) == "0 stars" }
}

test "a bigger move, another soloist or another gold cushion is no touch-up" {
  tab = open_won_act()
  for (across, up) in [("-9.4", "2.4"), ("-9.8", "2.8")] {
    expect stars_with_a_at(tab, across, up) == "0 stars"
    tab.click("Undo")
  }

  for (field, choice) in [("Soloist", "Bruno"), ("Gold cushion", "B")] {
    tab.type(field, choice)
    expect stars(tab) == "0 stars"
    tab.click("Undo")
  }

  expect stars_with_a_at(tab, "-9.7") == "3 stars"
}

test "one touch-up follows another, each is a step to undo, and each layout keeps its stars" {
  tab = open_won_act()
  for across in ["-9.5", "-9.2"] { expect stars_with_a_at(tab, across) == "3 stars" }
  for _ in 0..2 { tab.click("Undo") }
  expect place_of(tab, "A") == "-9.8, 2.4" and stars(tab) == "3 stars"
  expect stars_with_a_at(tab, "-9.2") == "3 stars"
}

test "one star isn't carried over, and is raised to three" {
  tab = open_own_act()
  widen(tab)
  expect earn(tab) == "1 star"
  expect stars_with_a_at(tab, "-9.7") == "0 stars" and earn(tab) == "1 star"
  place(tab, "A", "-9.8", "2.4")
  aim_wide(tab)
  expect earn(tab) == "3 stars"
  expect stars_with_a_at(tab, "-9.7") == "3 stars"
}

test "a layout that has three stars keeps its own winning plan" {
  tab = open_won_act()
  place(tab, "A", "-9.7", "2.4")
  tab.type("Starting spin", "19")
  expect earn(tab) == "3 stars"
  for (across, spin) in [("-9.8", "20"), ("-9.7", "19")] {
    place(tab, "A", across, "2.4")
    expect advised_spin(tab) == spin
  }
}

test "neither Undo nor Redo gives stars, though it moves a won layout's cushion a hair" {
  (one, other) = (open_own_act(), open_own_act())
  widen(one)
  aim_wide(one)
  for across in ["-9.7", "-9.8", "-9.9"] { place(one, "A", across, "2.4") }
  one.click("Undo")

  // The show is in another window, and changes no plan, so it leaves the history as it is.
  expect earn(other) == "3 stars" and stars(one) == "3 stars"
  (button, reached) = each(("Undo", "-9.7, 2.4"), ("Redo", "-9.9, 2.4"))
  one.click(button)
  expect place_of(one, "A") == reached and stars(one) == "0 stars"
}

// Pip comes down at -9.84 m, and a cushion reaches 0.85 m from its place.
test "a touch-up that makes the winning plan miss can't be shared, and does the save no damage" {
  tab = open_won_act()
  for across in ["-9.5", "-9.2"] { place(tab, "A", across, "2.4") }
  expect stars_with_a_at(tab, "-8.9") == "0 stars"
  tab.reload()
  expect stars(tab) == "0 stars" and not has_message(tab)
  expect earn(tab) == "1 star" and stars_with_a_at(tab, "-9.2") == "3 stars"
}

test "a touch-up keeps a winning plan that this window hasn't yet heard of" {
  tab = open_won_act()
  first = saved_text(tab)
  place(tab, "A", "-9.7", "2.4")
  tab.type("Starting spin", "19")
  expect earn(tab) == "3 stars"
  place(tab, "A", "-9.8", "2.4")
  theirs = saved_text(tab)
  tab.store(:local, "progress", first, is_heard: false)
  tab.reload()
  tab.store(:local, "progress", theirs, is_heard: false)
  place(tab, "A", "-9.7", "2.4")
  expect shared_link(tab)
    == link_to(wide_parcel.replace("-98", "-97").replace(`"spin":20`, `"spin":19`))
}

fn stars_after_drag(tab: BrowserTab, path: [(F64, F64)]) -> Text {
  drag_through(tab, path)
  tab.pointer_up()
  stars(tab)
}

test "a drag counts from where it began to where it ends, and its way there gets nothing" {
  tab = open_won_act()
  expect stars_after_drag(tab, [(-9.8, 2.4), (-9.6, 2.4), (-8.8, 2.4)]) == "0 stars"
  expect stars_with_a_at(tab, "-9.6") == "0 stars" and stars_with_a_at(tab, "-9.8") == "3 stars"
  expect stars_after_drag(tab, [(-9.8, 2.4), (-11.0, 5.0), (-9.7, 2.4)]) == "3 stars"
  expect place_of(tab, "A") == "-9.7, 2.4"
}

test "a refused place gets nothing, but the place where a drag leaves the cushion counts" {
  tab = open_won_act()
  saved = stored_save(tab)
  place(tab, "C", "-2.5", "0.9")
  expect tab.has_text(role(:alert), "too low") and stored_save(tab) == saved
  expect stars_after_drag(tab, [(-9.8, 2.4), (-10.0, 2.4), (-12.0, 2.4)]) == "3 stars"
  expect place_of(tab, "A") == "-10.0, 2.4" and tab.has_text(role(:alert), "too far out")
}

test "a drag that's ended by starting the act is a touch-up, and one step to undo" {
  tab = open_won_act()
  drag_through(tab, [(-9.8, 2.4), (-9.6, 2.4)])
  tab.press("s")
  tab.pointer_up()
  expect tab.is_visible("Silence, please!") and best_stars(tab, 6) == "3 stars"
  expect tab.texts(css(".roll-call p")).all(line => line.ends_with("is on the pole"))
  tab.click("Back to the plan")
  expect place_of(tab, "A") == "-9.6, 2.4" and stars(tab) == "3 stars"
  expect shared_link(tab) == link_to(wide_parcel.replace("-98", "-96"))
  tab.click("Undo")
  expect place_of(tab, "A") == "-9.8, 2.4" and stars(tab) == "3 stars"
}

test "Redo brings back a drag that Undo cut short, and gives it no stars" {
  tab = open_won_act()
  drag_through(tab, [(-9.8, 2.4), (-9.6, 2.4)])
  tab.press("ctrl+z")
  tab.pointer_up()
  expect place_of(tab, "A") == "-9.8, 2.4" and stars(tab) == "3 stars"
  tab.click("Redo")
  expect place_of(tab, "A") == "-9.6, 2.4" and stars(tab) == "0 stars"
}

// Undo saves the drag before it takes it back, which gives the layout a later date.
fn undated_save(tab: BrowserTab) -> Text {
  saved = saved_text(tab)
  saved.cut_text(`"changed_at"`).0
}

test "a drag that Escape cancels or Undo takes back gets nothing" {
  tab = open_won_act()
  (saved, undated) = (stored_save(tab), undated_save(tab))
  drag_through(tab, [(-9.8, 2.4), (-9.6, 2.4)])
  key = each("escape", "ctrl+z")
  tab.press(key)
  tab.pointer_up()
  expect place_of(tab, "A") == "-9.8, 2.4" and undated_save(tab) == undated
  if key == "escape" { expect stored_save(tab) == saved }
}

test "a drag counts from where it began, though another window moves that cushion meanwhile" {
  (theirs, ours, expected) = each(("-9.5", -9.3, "0 stars"), ("-11.0", -9.6, "3 stars"))
  (one, other) = (open_won_act(), open_own_act())
  drag_through(one, [(-9.8, 2.4), (ours, 2.4)])
  place(other, "A", theirs, "2.4")
  one.pointer_up()
  for tab in [one, other] {
    expect place_of(tab, "A") == "{ours}, 2.4" and stars(tab) == expected
  }
}

test "a small drag is a touch-up of the layout that another window makes meanwhile" {
  (field, choice, expected) = each(("Chalk", "50%", "3 stars"), ("Gold cushion", "B", "0 stars"))
  (one, other) = (open_won_act(), open_own_act())
  drag_through(one, [(-9.8, 2.4), (-9.6, 2.4)])
  other.type(field, choice)
  one.pointer_up()
  for tab in [one, other] {
    expect place_of(tab, "A") == "-9.6, 2.4" and stars(tab) == expected
  }
}

test "How to play tells of touch-ups" {
  tab = open_tab("/")
  tab.click("How to play")
  expect tab.has_text(role(:dialog), "change the chalk, or move one cushion by up to 0.3 m")
}
