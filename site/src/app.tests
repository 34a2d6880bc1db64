import test_tabs { css, open_tab, wait }

with test_tabs

test "the page opens on a hoop with racks under it" {
  tab = open_tab("/")
  expect tab.texts(css(".bend-number")) == ["1", "2", "3", "4", "5"]
  expect tab.texts(css(".rack-letter")) == ["A", "B", "C", "D"] and tab.count(css(".rack")) == 4
}

test "a printout has the finished hoop, the marks and the cover, and none of the controls" {
  tab = open_tab("/")
  tab.click("Watch it bend")
  wait(1500ms)
  tab.set_printing(true)
  expect tab.is_visible(css("#pieces"))
    and tab.is_visible(css("#cover"))
    and tab.count(css(".rack")) == 4
  expect not tab.is_visible(css("button")) and not tab.is_visible(css("input"))
}

test "there's nothing to print without a plan" {
  tab = open_tab("/")
  tab.click("Print sheet")
  for radius in [300, 600, 1000, 1500, 2200] { tab.click("Remove the {radius} mm form") }
  expect tab.is_disabled("Print sheet") and tab.is_disabled("Watch it bend")
}
