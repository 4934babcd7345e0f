// Changing Own Act's layout, by dragging a cushion or typing its place.
import random
import test_tabs { css, open_blank_tab, role }
import ./helpers/canvas { color_at, crimson, drag_through, gold, owner_at, pixel, point, stage }
import ./helpers/controls { open_act, open_own_act, place, place_of, plan_in, set_marks }
import ./helpers/saves { saved_text }

with test_tabs

test "a cushion goes just where it's typed, and the sketches follow" {
  tab = open_own_act()
  place(tab, "A", "-7.0", "2.4")
  expect place_of(tab, "A") == "-7.0, 2.4"
  place(tab, "A", "-11.0", "8.5")
  expect color_at(tab, -11.0, 8.3) == gold and color_at(tab, -7.0, 2.2) != gold
  expect owner_at(tab, -11.03, -0.15) == "Pip"
  place(tab, "A", "-9.8", "2.4")
  expect owner_at(tab, -11.03, -0.15) == "nobody" and owner_at(tab, -9.8, 2.25) == "Pip"
  expect tab.count(role(:alert)) == 0
}

test "any other place is refused with the reason, until the next change" {
  tab = open_own_act()
  for (letter, across, up, reason) in [
    ("A", "-11.1", "2.4", "(−11.1, 2.4) is too far out. Keep within 11.0 m of the middle."),
    ("A", "-6.9", "8.5", "(−6.9, 8.5) is too near B. Keep 2.0 m apart sideways."),
    ("C", "-2.5", "2.1", "(−2.5, 2.1) is too near the pole. Keep 6.5 m from its middle."),
    ("F", "7.5", "0.9", "(7.5, 0.9) is too low. Keep at least 1.0 m up."),
    ("F", "7.5", "8.6", "(7.5, 8.6) is too high. Keep at most 8.5 m up."),
  ] {
    before = place_of(tab, letter)
    place(tab, letter, across, up)
    expect tab.texts(role(:alert)) == ["{letter} can't go there. {reason}"]
    expect place_of(tab, letter) == before and tab.is_disabled("Undo")
  }

  place(tab, "C", "-2.5", "2.0")
  expect tab.count(role(:alert)) == 0 and place_of(tab, "C") == "-2.5, 2.0"
}

test "what isn't a place in tenths of a meter moves nothing" {
  tab = open_own_act()
  for across in ["-9.85", "9.8 left", "", "99999999999999999999"] {
    place(tab, "A", across, "2.4")
    expect tab.has_text(role(:alert), "Meters right has to be a number in tenths")
    tab.press_in("Place", "escape")
  }

  expect tab.is_disabled("Undo") and color_at(tab, -7.5, 2.2) == gold
}

test "each change of layout is one step to undo, among the plan's, and leaves the plan alone" {
  tab = open_own_act()
  set_marks(tab, [("Bruno", 270)])
  planned = plan_in(tab)
  place(tab, "C", "10.0", "3.0")
  for (field, choice) in [("Soloist", "Bruno"), ("Gold cushion", "C"), ("Chalk", "50%")] {
    tab.type(field, choice)
  }

  expect plan_in(tab) == planned and tab.texts(css(".solo b")) == ["Bruno"]
  expect owner_at(tab, -11.03, -0.15) == "nobody"
  tab.click("Undo")
  expect owner_at(tab, -11.03, -0.15) == "Pip" and color_at(tab, 10.4, 2.8) == gold
  tab.click("Undo")
  expect color_at(tab, 10.4, 2.8) == crimson and tab.value("Soloist") == "tuba"
  tab.click("Undo")
  expect tab.value("Soloist") == "piccolo" and place_of(tab, "C") == "10.0, 3.0"
  tab.click("Undo")
  expect place_of(tab, "C") == "-2.5, 1.0" and plan_in(tab) == planned
  tab.click("Redo")
  tab.reload()
  expect place_of(tab, "C") == "10.0, 3.0"
  open_act(tab, "Rehearsal")
  expect not tab.is_visible("Place") and color_at(tab, -2.5, 0.8) == crimson
}

test "neither a change of plan nor Undo erases a layout that this window hasn't yet heard of" {
  tab = open_own_act()
  place(tab, "A", "-9.8", "2.4")
  saved = saved_text(tab)
  tab.store(:local, "progress", saved.replace("-98", "-97"), is_heard: false)
  if each(true, false) { tab.click("Undo") } else { tab.type("Starting spin", "16") }
  expect place_of(tab, "A") == "-9.7, 2.4" and tab.is_disabled("Undo")
}

test "a cushion is dragged past the others, keeps its letter, and goes back with one Undo" {
  tab = open_own_act()

  // It's held 0.3 m right of its place, and 0.2 m below.
  drag_through(tab, [(-2.2, 0.8), (0.3, 1.0), (5.0, 2.0)])
  expect color_at(tab, 0.0, 1.0) == crimson and tab.has_text(role(:alert), "too near E")
  point(tab, 10.3, 2.8)
  expect color_at(tab, 10.6, 2.8) == crimson and tab.count(role(:alert)) == 0
  tab.pointer_up()
  expect tab.value("Meters right") == "10.0" and place_of(tab, "C") == "10.0, 3.0"
  tab.click("Undo")
  expect place_of(tab, "C") == "-2.5, 1.0" and tab.is_disabled("Undo")
}

test "a finger that lets go at a refused place leaves the cushion at its last allowed one" {
  tab = open_own_act()
  tab.resize(390, 800)
  (from, over, to) = (pixel(tab, -7.5, 2.4), pixel(tab, -10.0, 8.5), pixel(tab, -10.0, 12.0))
  tab.finger_down(stage, from.0, from.1)
  for (x, y) in [over, to] { tab.finger_move(stage, x, y) }
  tab.finger_up()
  expect place_of(tab, "A") == "-10.0, 8.5" and tab.has_text(role(:alert), "too high")
}

test "no cushion moves after Escape, during a show, or in another act" {
  tab = open_own_act()
  path = [(-7.5, 2.2), (-10.0, 5.0)]
  drag_through(tab, path)
  tab.press("escape")
  tab.pointer_up()
  tab.click("Start the act")
  drag_through(tab, path)
  tab.pointer_up()
  tab.click("Back to the plan")
  expect place_of(tab, "A") == "-7.5, 2.4" and tab.is_disabled("Undo")
  open_act(tab, "Rehearsal")
  drag_through(tab, path)
  expect color_at(tab, -7.5, 2.2) == gold
}

test "a drag keeps what another window does meanwhile, and gives way if its place is taken" {
  (theirs, ours, reasons) = each(("10.0", "-10.0, 5.0", 0), ("-11.0", "-7.5, 2.4", 1))
  (one, other) = (open_own_act(), open_own_act())
  drag_through(one, [(-7.5, 2.4), (-10.0, 5.0)])
  place(other, "F", theirs, "2.0")
  one.pointer_up()
  expect one.count(role(:alert), showing: "(−10.0, 5.0) is too near F.") == reasons
  for tab in [one, other] {
    expect place_of(tab, "A") == ours and place_of(tab, "F") == "{theirs}, 2.0"
  }
}

test "the keys alone nudge a cushion, and undo that" {
  tab = open_own_act()
  tab.focus("Meters up")
  for key in ["up", "up", "enter"] { tab.press(key) }
  expect tab.value("Meters up") == "2.6" and color_at(tab, -7.5, 2.4) == gold
  tab.press("ctrl+z")
  expect tab.value("Meters up") == "2.4" and tab.is_disabled("Undo")
  tab.press("ctrl+shift+z")
  expect tab.value("Meters up") == "2.6"
}

test "the page's own minus sign and an en dash mean minus, pasted or typed" {
  (sign, is_pasted) = (each("−", "–"), each(true, false))
  tab = open_own_act()
  tab.type("Meters right", if is_pasted { "" } else { "{sign}9.8" })
  if is_pasted { tab.paste("Meters right", "{sign}9.8") }
  tab.press("enter")
  tab.reload()
  expect place_of(tab, "A") == "-9.8, 2.4"
}

test "so they do in Meters up, where the place is then too low" {
  tab = open_own_act()
  place(tab, "A", "-9.8", each("−2.4", "–2.4"))
  expect tab.texts(role(:alert))
    == ["A can't go there. (−9.8, −2.4) is too low. Keep at least 1.0 m up."]
  expect place_of(tab, "A") == "-7.5, 2.4" and tab.is_disabled("Undo")
}

// With any of these anywhere in it, a number is no longer one.
const strays = ["—", "~", "x", "(", "½", "²", "′", "_", "%", "/", ",", "9 9", " left", "−−"]

test "text with a stray character is refused with the reason, and isn't read as another number" {
  set_time_limit(120s)
  (field, number, other, fair) =
    each(("Meters right", "10.0", "Meters up", "3"), ("Meters up", "1.5", "Meters right", "-10"))
  var rng = random.new(number.size)
  tab = open_own_act()
  for stray in strays {
    at = rng.below(number.size + 1)
    text = "{number[..at]}{stray}{number[at..]}"
    is_pasted = rng.below(2) == 0
    tab.type(other, fair)
    tab.type(field, if is_pasted { "" } else { text })
    if is_pasted { tab.paste(field, text) }
    tab.press("enter")
    expect tab.is_disabled("Undo")
    expect tab.texts(role(:alert))
      == ["A can't go there. {field} has to be a number in tenths, such as 2.4."]
    tab.press_in("Place", "escape")
    expect tab.count(role(:alert)) == 0
  }
}

test "a decimal comma is read in a language that writes one" {
  tab = open_blank_tab()
  tab.set_language("de")
  tab.visit("/")
  open_act(tab, "Own Act")
  place(tab, "A", "−9,8", "2.5")
  expect place_of(tab, "A") == "-9.8, 2.5"
}

test "a field's arrows nudge it by a tenth" {
  tab = open_own_act()
  tab.focus("Meters right")
  for arrow in ["last", "last", "first"] { tab.click(css(":focus + .nudges > :{arrow}-child")) }
  tab.press("enter")
  tab.reload()
  expect place_of(tab, "A") == "-7.6, 2.4"
}

test "a nudge counts from zero in an empty field, leaves what isn't a number, and places nothing" {
  tab = open_own_act()
  for (text, key, nudged) in [
    ("", "down", "-0.1"), ("left", "up", "left"), ("−9.8", "up", "-9.7"),
  ] {
    tab.type("Meters right", text)
    tab.press(key)
    expect tab.value("Meters right") == nudged
    expect tab.count(role(:alert)) == 0 and tab.is_disabled("Undo")
  }

  tab.press("enter")
  tab.reload()
  expect place_of(tab, "A") == "-9.7, 2.4"
}

test "the first field that can't be read is named, and both keep their text until the act changes" {
  tab = open_own_act()
  place(tab, "A", "left", "high")
  expect tab.texts(role(:alert))
    == ["A can't go there. Meters right has to be a number in tenths, such as 2.4."]
  expect tab.value("Meters right") == "left" and tab.value("Meters up") == "high"
  tab.type("Meters right", "-9.8")
  tab.press("enter")
  expect tab.texts(role(:alert))
    == ["A can't go there. Meters up has to be a number in tenths, such as 2.4."]
  expect tab.is_disabled("Undo")
  open_act(tab, "Staircase")
  expect tab.count(role(:alert)) == 0
  open_act(tab, "Own Act")
  expect tab.value("Meters right") == "-7.5" and tab.value("Meters up") == "2.4"
}
