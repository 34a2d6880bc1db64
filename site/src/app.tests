import test_tabs { css, open_tab, wait }

with test_tabs

test "the page opens on a hoop with racks under it" {
  tab = open_tab("/")
  expect tab.texts(css(".bend-number")) == ["1", "2", "3", "4", "5"]
  expect tab.texts(css(".rack-letter")) == ["A", "B", "C", "D"] and tab.count(css(".rack")) == 4
}

test "a printout has the finished hoop, the marks and the cover, and none of the controls" {
  tab = open_tab("/")
  tab.click("Watch it bend")
  wait(1500ms)
  tab.set_printing(true)
  expect tab.is_visible(css("#pieces"))
    and tab.is_visible(css("#cover"))
    and tab.count(css(".rack")) == 4
  expect not tab.is_visible(css("button")) and not tab.is_visible(css("input"))
}

test "there's nothing to print without a plan" {
  tab = open_tab("/")
  tab.click("Print sheet")
  for radius in [300, 600, 1000, 1500, 2200] { tab.click("Remove the {radius} mm form") }
  expect tab.is_disabled("Print sheet") and tab.is_disabled("Watch it bend")
  expect tab.is_disabled("Fit more lettuce")
}

test "the page fits a phone, and its handles stay the size of a finger" {
  tab = open_tab("/")
  tab.resize(360, 740)
  expect not tab.overflows_horizontally(css("html"))
  expect tab.bounding_boxes(css(".handle")).all(box => box.width >= 44.0 and box.x >= 0.0)
}

test "nothing that a person does at random breaks the page" {
  set_time_limit(120s)
  tab = open_tab("/")
  tab.run_random_steps(60)
  expect tab.is_visible("Greenhouse Hoop Bender")
}
