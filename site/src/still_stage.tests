// The stage holds still from a press on it until the pointer lets go.
import test_tabs { BrowserTab, css, open_tab }
import ./helpers/canvas { drag_through, point, stage, veras_mark }
import ./helpers/controls { best_stars, open_act, place_of }
import ./helpers/links { first_link, second_link }
import ./helpers/saves { saved_text }
import ./helpers/wins { open_won_act }

with test_tabs

// There's one of each arrangement, and laptops in which the page only just fits or scrolls.
const windows = [(390, 800), (768, 1024), (844, 390), (1280, 600), (1366, 660), (1366, 740)]

// Each of these changes the page's height, or what's above the stage, or how far it has scrolled.
type Upset = nothing | wheel | damage_notice

fn cause(tab: BrowserTab, upset: Upset) {
  match upset {
    :nothing => {}
    :wheel => tab.scroll_by(stage, 0.0, -200.0)
    :damage_notice => {
      saved = saved_text(tab)
      tab.store(:local, "progress", saved.replace(`"last_act"`, `"lost_act"`))
    }
  }
}

// Olga's message makes the page taller, and it's scrolled to its foot.
fn drag_with(tab: BrowserTab, upset: Upset, from: (F64, F64), to: (F64, F64)) {
  tab.click("Ask Olga")
  tab.scroll_by(css(".tools"), 0.0, 5000.0)

  // Pointing may scroll the page, so the stage is measured just before the press.
  point(tab, from.0, from.1)
  before = tab.bounding_box(stage)
  tab.pointer_down()
  point(tab, (from.0 + to.0) / 2.0, (from.1 + to.1) / 2.0)
  expect tab.bounding_box(stage) == before
  cause(tab, upset)
  expect tab.bounding_box(stage) == before
  point(tab, to.0, to.1)
  expect tab.bounding_box(stage) == before
  tab.pointer_up()
  if upset == :damage_notice { tab.click("Dismiss") }
}

test "in any window, whatever the rest of the page does, a drag goes just as far as the pointer" {
  set_time_limit(120s)
  (width, height) = each(windows)
  tab = open_won_act()
  tab.resize(width, height)
  for upset, (from, to) in [(-9.8, -9.6), (-9.6, -9.4), (-9.4, -9.2)] {
    drag_with(tab, Upset.all[upset], (from, 2.2), (to, 2.2))
    expect place_of(tab, "A") == "{to}, 2.4" and best_stars(tab, 6) == "3 stars"
  }

  drag_with(tab, :damage_notice, veras_mark, (0.022, 11.478))
  expect tab.value("Vera's release angle") == "270"
}

test "the stage stays pinned though the drag is cut short, and no longer than the press" {
  tab = open_tab(first_link)
  open_act(tab, "Own Act")
  before = tab.bounding_box(stage)
  drag_through(tab, [(-7.5, 2.2), (-7.7, 2.2)])
  if each(true, false) { tab.press("s") } else { tab.visit(second_link) }
  expect tab.bounding_box(stage) == before
  tab.pointer_up()
  tab.resize(390, 800)
  expect tab.bounding_box(stage).width == 374.0
}
