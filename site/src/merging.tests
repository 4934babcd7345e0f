// Two windows save at the same instant, so that one save is written over the other.
import json
import random
import test_tabs { BrowserTab, open_tab }
import ./helpers/controls { earn, open_act, perform, place, set_marks }
import ./helpers/links { first_link, second_link }
import ./helpers/saves { saved_text, stored_save }
import ./helpers/wins { aim_wide, widen }
import ./rules/acts { Act }
import ./rules/band { Musician }
import ./rules/progress { Progress }

with test_tabs

type Deed =
  | open(Act)
  | spin(Int)
  | mark(Musician, Int)
  | undo
  | redo
  | widen
  | aim_wide
  | move_a(Text)
  | perform
  | accept_link
  | replace_link

fn carry_out(tab: BrowserTab, deed: Deed) {
  match deed {
    :open(act) => open_act(tab, act.title)
    :spin(spin) => tab.type("Starting spin", "{spin}")
    :mark(musician, angle) => set_marks(tab, [(musician.nickname, angle)])
    :undo => tab.press_in("Starting spin", "ctrl+z")
    :redo => tab.press_in("Starting spin", "ctrl+shift+z")
    :widen => widen(tab)
    :aim_wide => aim_wide(tab)
    :move_a(across) => place(tab, "A", across, "2.4")
    :perform => _ = earn(tab)
    :accept_link => tab.visit(first_link)
    :replace_link => {
      tab.visit(second_link)
      tab.click("Replace it")
    }
  }
}

// This changes every kind of thing that's saved. The last show in Own Act only replaces a winning
// plan.
const career: List<Deed> = [
  :mark(:fiddle, 86), :mark(:piccolo, 103), :mark(:accordion, 264), :mark(:trumpet, 221), :perform,
  :open(:own), :widen, :perform, :aim_wide, :perform, :move_a("-9.7"), :spin(19), :perform,
  :undo, :undo, :redo, :accept_link, :aim_wide, :perform, :replace_link,
]

// These keep to acts that the career doesn't touch.
const meddling: List<Deed> = [
  :spin(16), :spin(18), :mark(:tuba, 10), :undo, :undo, :redo, :open(:staircase), :open(:finale),
]

fn saved_progress(tab: BrowserTab) -> Progress { json.decode<Progress>(saved_text(tab)) }

// Each window is given a storage of its own, as a real one has its own copy. The later save
// replaces the earlier, and so does any that's made in answer.
fn overwrite(earlier: BrowserTab, later: BrowserTab) {
  for (from, to) in [(later, earlier), (earlier, later), (later, earlier)] {
    if stored_save(to) != stored_save(from) { to.store(:local, "progress", stored_save(from)) }
  }

  expect stored_save(earlier) == stored_save(later)
}

fn expect_same_work(tab: BrowserTab, model: BrowserTab) {
  expect tab.screen() == model.screen()
  (ours, theirs) = (saved_progress(tab), saved_progress(model))
  expect Act.all.map(act => ours.setup(act)) == Act.all.map(act => theirs.setup(act))
  expect ours.best_stars == theirs.best_stars and ours.invitation == theirs.invitation
  expect ours.own_stars == theirs.own_stars and ours.guest_stars == theirs.guest_stars
}

test "work on different acts at the same instant ends as it would have in turn" {
  set_time_limit(240s)
  is_career_erased = each(true, false)
  var rng = random.new(if is_career_erased { 1 } else { 2 })
  (one, other) = (open_tab("/", browser: "one"), open_tab("/", browser: "other"))
  (first, second) = (open_tab("/", browser: "in turn"), open_tab("/", browser: "in turn"))
  for tab in [other, second] { open_act(tab, "Staircase") }
  overwrite(one, other)
  for deed in career {
    before = stored_save(other)
    for tab in [one, first] { carry_out(tab, deed) }
    while stored_save(other) == before {
      meddle = meddling[rng.below(meddling.size)]
      for tab in [other, second] { carry_out(tab, meddle) }
    }

    if is_career_erased { overwrite(one, other) } else { overwrite(other, one) }
    expect_same_work(one, first)
    expect_same_work(other, second)
  }
}

test "a save that's cleared, or that has no dates, is taken as it stands" {
  tab = open_tab("/")
  tab.type("Starting spin", "16")
  five_act = `{"last_act":"rehearsal","plans":[],"best_stars":[]}`
  theirs = each(none, some(five_act))
  tab.store(:local, "progress", theirs)
  expect tab.value("Starting spin") == "20" and stored_save(tab) == theirs
}
