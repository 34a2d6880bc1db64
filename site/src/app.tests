import test_tabs { css, open_tab }

with test_tabs

test "the page opens on a hoop with racks under it" {
  tab = open_tab("/")
  expect tab.texts(css(".bend-number")) == ["1", "2", "3", "4", "5"]
  expect tab.count(css(".rack")) == tab.count(css(".rack-letter")) and tab.count(css(".rack")) > 0
}
