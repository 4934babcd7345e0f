// Each act has its own Undo and Redo, in each browser tab.
import test_tabs { BrowserTab, open_tab }
import ./driving { open_act, plan_in }

with test_tabs

fn spin_in(tab: BrowserTab) -> Text { tab.value("Starting spin") }

test "a look at another act keeps the way back from Olga's advice" {
  tab = open_tab("/")
  tab.type("Starting spin", "16")
  own = plan_in(tab)
  tab.click("Ask Olga")
  advised = plan_in(tab)
  open_act(tab, "Staircase")
  expect tab.is_disabled("Undo")
  tab.type("Starting spin", "24")

  open_act(tab, "Rehearsal")
  expect tab.is_enabled("Undo")
  tab.click("Undo")
  expect plan_in(tab) == own and spin_in(tab) == "16"

  open_act(tab, "Staircase")
  expect spin_in(tab) == "24"
  tab.click("Undo")
  expect spin_in(tab) == "20"

  open_act(tab, "Rehearsal")
  tab.click("Redo")
  expect plan_in(tab) == advised and spin_in(tab) == "14"
}

test "another tab's plan ends just that act's history, though it isn't showing" {
  (one, other) = (open_tab("/"), open_tab("/"))
  one.type("Starting spin", "16")
  open_act(one, "Staircase")
  one.type("Starting spin", "24")
  other.type("Starting spin", "18")
  expect one.is_enabled("Undo")
  one.click("Undo")
  expect spin_in(one) == "20"
  open_act(one, "Rehearsal")
  expect spin_in(one) == "18" and one.is_disabled("Undo") and one.is_disabled("Redo")
}
