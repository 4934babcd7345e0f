// Two windows are at work at once. merging.tests has the saves that they make at the same instant.
import test_tabs { BrowserTab, open_tab }
import ./helpers/canvas { drag_through, top_of_circle, veras_mark }
import ./helpers/controls { open_act, plan_in, set_marks, slide_through }

with test_tabs

test "a slider that's put back where it was doesn't erase another window's aim" {
  (one, other) = (open_tab("/"), open_tab("/"))
  slide_through(one, "Starting spin", [0.435, 0.02, 0.435])
  one.pointer_up()
  expect one.value("Starting spin") == "20"
  set_marks(other, [("Vera", 86)])
  one.click("Start the act")
  expect other.value("Vera's release angle") == "86"
}

type Control = spin_slider | mark_slider | mark | rider

// Moves a control away from the opening plan, and perhaps back, without letting go.
fn hold(tab: BrowserTab, control: Control, comes_back: Bool = false) {
  stops = if comes_back { 3 } else { 2 }
  match control {
    :spin_slider => slide_through(tab, "Starting spin", [0.435, 0.02, 0.435][..stops])
    :mark_slider => slide_through(tab, "Bruno's release angle", [0.02, 0.5, 0.02][..stops])
    :mark => drag_through(tab, [veras_mark, top_of_circle, veras_mark][..stops])
    :rider => drag_through(tab, [(3.5, 7.0), (2.5, 7.0), (3.5, 7.0)][..stops])
  }
}

// Bruno's mark is at the end of its slider, where the pointer can find it exactly.
fn open_plan(browser: Str) -> BrowserTab {
  tab = open_tab("/", browser: browser)
  set_marks(tab, [("Bruno", 0)])
  tab
}

fn aim_and_reorder(tab: BrowserTab) {
  set_marks(tab, [("Pip", 100)])
  tab.focus("Move Dot's turn")
  for key in ["space", "down", "space"] { tab.press(key) }
}

test "changes that overlap in two windows give the same plan as making them in turn" {
  set_time_limit(120s)
  control = each(Control.all)
  alone = open_plan("alone")
  aim_and_reorder(alone)
  before = plan_in(alone)
  hold(alone, control)
  alone.pointer_up()
  expect plan_in(alone) != before

  (one, other) = (open_plan("shared"), open_plan("shared"))
  hold(one, control)
  aim_and_reorder(other)
  one.pointer_up()
  for tab in [one, other] { expect plan_in(tab) == plan_in(alone) }
}

test "any control that's put back where it was leaves its window following the other" {
  set_time_limit(120s)
  (one, other) = (open_plan("shared"), open_plan("shared"))
  hold(one, each(Control.all), comes_back: true)
  one.pointer_up()
  expect plan_in(one) == plan_in(other)
  other.click("Ask Olga")
  set_marks(other, [("Vera", 86), ("Bruno", 224)])
  planned = plan_in(other)
  for key in ["s", "escape"] { one.press(key) }
  for tab in [one, other] { expect plan_in(tab) == planned }
}

test "each act keeps its own plan, even with two windows at work" {
  (one, other) = (open_tab("/"), open_tab("/"))
  open_act(other, "Staircase")
  one.type("Starting spin", "16")
  other.type("Starting spin", "24")
  expect one.value("Starting spin") == "16"
  expect one.is_enabled("Undo") and other.is_enabled("Undo")
  one.reload()
  expect one.value("Starting spin") == "24"
  open_act(one, "Rehearsal")
  expect one.value("Starting spin") == "16"
}
