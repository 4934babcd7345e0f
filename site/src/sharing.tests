// Two browser tabs are at work on the same act.
import test_tabs { open_tab }
import ./driving { set_marks, slide_through }

with test_tabs

test "a slider that's put back where it was doesn't erase another tab's aim" {
  (one, other) = (open_tab("/"), open_tab("/"))
  slide_through(one, "Starting spin", [0.435, 0.02, 0.435])
  one.pointer_up()
  expect one.value("Starting spin") == "20"
  set_marks(other, [("Vera", 86)])
  one.click("Start the act")
  expect other.value("Vera's release angle") == "86"
}
