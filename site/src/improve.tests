import test_tabs { css, open_tab, wait }
import ./helpers { enter, feet_apart, figures, keep_only_forms, number_in, sketch_points }

with test_tabs

test "the search finds more tiers at the same width, as one step for Undo" {
  set_time_limit(120s)
  tab = open_tab("/")
  (before, width) = (sketch_points(tab), tab.value("Width"))
  tab.double_click("Fit more lettuce")
  wait(2s)
  tiers = figures(tab)[1]
  expect number_in(tiers) > 14.0 and tab.value("Width") == width
  expect tab.is_visible("Now {tiers} tiers at this width, up from 14.")

  tab.click("Fit more lettuce")
  wait(2s)
  expect tab.is_visible("Tried 192 shapes at this width. None that sheds rain holds more.")
  tab.click("Undo")
  expect sketch_points(tab) == before and tab.is_disabled("Undo")
}

test "Escape calls off a search" {
  tab = open_tab("/")
  before = sketch_points(tab)
  tab.click("Fit more lettuce")
  wait(400ms)
  expect sketch_points(tab) != before
  tab.press("escape")
  wait(2s)
  expect sketch_points(tab) == before and tab.is_disabled("Undo")
}

test "a change in the middle of a search stops it, and isn't lost" {
  tab = open_tab("/")
  tab.click("Fit more lettuce")
  wait(100ms)
  enter(tab, "Pipe length", "9000")
  wait(2s)
  expect tab.has_text(css(".total"), "up to 9,000 mm") and tab.count(css(".toast")) == 0
}

test "the finished feet stay where they are, though they're wider than the sketch" {
  set_time_limit(120s)
  tab = open_tab("/")
  enter(tab, "Pipe length", "12000")
  keep_only_forms(tab, [3500])
  tab.type("Most bends", "2")
  expect feet_apart(tab) == 7144.0 and figures(tab)[1] == "33"

  tab.click("Fit more lettuce")
  wait(2s)
  expect tab.has_text(css(".toast"), "at this width")
  expect 7129.0 <= feet_apart(tab) <= 7159.0 and number_in(figures(tab)[1]) >= 33.0
}

test "a search says so if it has kept to shapes that can be joined" {
  set_time_limit(120s)
  tab = open_tab("/")
  keep_only_forms(tab, [2200])
  enter(tab, "Bought length", "2000")
  tab.type("Most bends", "1")
  before = sketch_points(tab)
  tab.click("Fit more lettuce")
  wait(2s)
  expect sketch_points(tab) == before
  expect tab.has_text(css(".toast"), "None that sheds rain and can be joined holds more.")
}
