import test_tabs { css, open_tab, wait }
import ./helpers { bend_marks, keep_only_forms }

with test_tabs

test "the page opens on a hoop with racks under it" {
  tab = open_tab("/")
  expect tab.texts(css(".bend-number")) == ["1", "2", "3", "4", "5"]
  expect tab.texts(css(".rack-letter")) == ["A", "B", "C", "D"] and tab.count(css(".rack")) == 4
}

test "a printout has the finished hoop, the marks and the cover, and none of the controls" {
  tab = open_tab("/")
  tab.click("Watch it bend")
  wait(1500ms)
  tab.set_printing(true)
  expect tab.is_visible(css("#pieces"))
    and tab.is_visible(css("#cover"))
    and tab.count(css(".rack")) == 4
  expect not tab.is_visible(css("button")) and not tab.is_visible(css("input"))
}

test "the forms say how to measure a radius, even when there are none yet" {
  tab = open_tab("/")
  help =
    "A radius is to the middle of the pipe, after springback. It's best taken from a test bend."
  expect tab.is_visible(help)
  keep_only_forms(tab, [])
  expect tab.is_visible(help)
}

test "the sheet says how to measure, on screen and on paper" {
  tab = open_tab("/")
  tab.set_printing(each(false, true))
  expect bend_marks(tab) == "310 1213 1808 2670 3611 4389 5330 6192 6787 7690"
  for sentence in [
    "Radii are to the middle of the pipe, after springback, and are best taken from a test bend.",
    "Chords and the finished feet are measured at the middle of the pipe.",
    "Racks and aisles are placed from the middle of the left foot.",
  ] {
    expect tab.screen().contains(sentence)
  }
}

test "there's nothing to print without a plan" {
  tab = open_tab("/")
  tab.click("Print sheet")
  keep_only_forms(tab, [])
  expect tab.is_disabled("Print sheet") and tab.is_disabled("Watch it bend")
  expect tab.is_disabled("Fit more lettuce")
}

test "the page fits a phone, and its handles stay the size of a finger" {
  tab = open_tab("/")
  tab.resize(360, 740)
  expect not tab.overflows_horizontally(css("html"))
  expect tab.bounding_boxes(css(".handle")).all(box => box.width >= 44.0 and box.x >= 0.0)
}

test "nothing that a person does at random breaks the page" {
  set_time_limit(120s)
  tab = open_tab("/")
  tab.run_random_steps(60)
  expect tab.is_visible("Greenhouse Hoop Bender")
}
