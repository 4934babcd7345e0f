// Own Act, and the stars that its layouts keep.
import test_tabs { css, open_tab, role }
import ./driving { best_stars, open_act, owner_at, perform, set_marks }

with test_tabs

const no_advice = "Olga has no advice until this layout has three stars."

test "on a first visit, Own Act is the sixth and last, and plays as Rehearsal does" {
  tab = open_tab("/")
  expect tab.count(role(:tab)) == 6
  perform(tab)
  rehearsed = tab.texts(css(".roll-call p"))
  open_act(tab, "Own Act")
  expect best_stars(tab, 6) == "0 stars" and owner_at(tab, 4.03, 1.4) == "Bruno"
  expect tab.is_disabled("Ask Olga") and tab.is_visible(no_advice)
  perform(tab)
  expect tab.texts(css(".roll-call p")) == rehearsed
}

test "a win in Own Act is its own, and Olga then gives all of that plan but the marks" {
  tab = open_tab("/")
  open_act(tab, "Own Act")
  set_marks(tab, [
    ("Vera", 86), ("Pip", 103), ("Ada", 264), ("Tito", 221), ("Dot", 67), ("Bruno", 224),
  ])
  perform(tab)
  tab.reload()
  expect best_stars(tab, 6) == "3 stars" and best_stars(tab, 1) == "0 stars"
  tab.type("Starting spin", "16")
  set_marks(tab, [("Vera", 10)])
  tab.click("Ask Olga")
  expect tab.value("Starting spin") == "20" and tab.value("Vera's release angle") == "10"
  expect not tab.is_visible(no_advice)
}
