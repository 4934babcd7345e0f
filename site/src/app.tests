import test_tabs { open_tab }
import ./driving { color_at, riders }

with test_tabs

test "the cushions are drawn where they catch, and the soloist's is gold" {
  tab = open_tab("/")
  expect color_at(tab, -7.5, 2.2) == "#f5bf4b"
  expect color_at(tab, 7.5, 2.2) == "#d1304a" and color_at(tab, 8.2, 2.2) == "#d1304a"
  expect color_at(tab, 8.45, 2.2) != "#d1304a"
}

test "the band hangs from the pole as it's seated" {
  expect riders(open_tab("/")) == "Pip Tito Bruno Dot Ada Vera"
}
