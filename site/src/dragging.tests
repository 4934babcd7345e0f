// Dragging marks and musicians on the stage. Cushions are in placing.tests.
import test_tabs { open_tab }
import ./helpers/canvas {
  drag_through, owner_at, pixel, point, riders, stage, top_of_circle, veras_mark,
}

with test_tabs

test "a mark is dragged round its circle, and its sketch ends where the flight will" {
  tab = open_tab("/")
  expect owner_at(tab, -2.7, 10.46) == "Vera"
  drag_through(tab, [veras_mark, (5.0, 3.0), top_of_circle])
  tab.pointer_up()
  point(tab, 5.0, 3.0)
  expect tab.value("Vera's release angle") == "270"
  expect owner_at(tab, -2.7, 10.46) == "nobody" and owner_at(tab, -0.25, 11.48) == "Vera"

  // She falls 11.48 m in 1.53 s, at 7.28 m/s, so the ring is around (11.17, 0).
  expect owner_at(tab, 11.17, -0.14) == "Vera"
}

test "a whole drag is one step to undo" {
  tab = open_tab("/")
  drag_through(tab, [veras_mark, (5.0, 3.0), top_of_circle])
  tab.pointer_up()
  tab.click("Undo")
  expect tab.value("Vera's release angle") == "225" and tab.is_disabled("Undo")
  tab.click("Redo")
  expect tab.value("Vera's release angle") == "270" and tab.is_disabled("Redo")
}

test "a press on the edge of a mark doesn't move it, and nor does a drag on nothing" {
  tab = open_tab("/")
  drag_through(tab, [(-2.2, 10.7), (-2.2, 10.71)])
  tab.pointer_up()
  drag_through(tab, [(-8.0, 10.0), top_of_circle])
  tab.pointer_up()
  expect tab.value("Vera's release angle") == "225"
}

test "a musician is dragged along the pole, and only where they're dropped matters" {
  tab = open_tab("/")
  drag_through(tab, [(3.5, 7.0), (-9.0, 7.0), (1.4, 7.0)])
  tab.pointer_up()
  expect riders(tab) == "Pip Tito Bruno Vera Dot Ada"
}

test "a second finger is ignored, and an interrupted drag puts the mark back" {
  tab = open_tab("/")
  (from, to) = (pixel(tab, veras_mark.0, veras_mark.1), pixel(tab, 0.022, 13.0))
  rider = pixel(tab, 3.5, 7.0)
  tab.finger_down(stage, from.0, from.1)
  tab.finger_move(stage, to.0, to.1)
  tab.finger_down(stage, rider.0, rider.1, finger: 2)
  tab.finger_move(stage, from.0, rider.1, finger: 2)
  tab.finger_up(finger: 2)
  expect tab.value("Vera's release angle") == "270"
  tab.cancel_touch()
  expect tab.value("Vera's release angle") == "225"
  expect riders(tab) == "Pip Tito Bruno Dot Ada Vera"
}

test "Escape cancels a drag, even if the pointer goes on moving" {
  tab = open_tab("/")
  drag_through(tab, [veras_mark, top_of_circle])
  tab.press("escape")
  point(tab, 5.0, 3.0)
  tab.pointer_up()
  expect tab.value("Vera's release angle") == "225" and tab.is_disabled("Undo")
}
