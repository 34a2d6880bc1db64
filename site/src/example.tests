// The worked example in README.md, step by step.
import test_tabs { BrowserTab, css, open_tab, wait }
import ./helpers { bend_lines, enter, feet_apart, figures, order_shown, section_lengths }

with test_tabs

fn open_example() -> BrowserTab {
  tab = open_tab("/")
  tab.click("Gable")
  enter(tab, "Pipe length", "9000")
  enter(tab, "Width", "5000")
  enter(tab, "Bought length", "6000")
  enter(tab, "Hoops", "12")
  enter(tab, "Saw cut", "3")
  tab
}

test "twelve Gable hoops from 6 m lengths have the example's racks, marks, order and cover" {
  tab = open_example()
  expect figures(tab)[..2] == ["5", "22"] and feet_apart(tab) == 5000.0
  expect section_lengths(tab) == [3258, 5742]
  expect bend_lines(tab) == [
    "1: 1697 to 2020 on 300", "2: 2961 to 3158 on 2200", "3: 866 to 1618 on 1000",
    "4: 2584 to 2781 on 2200", "5: 3722 to 4045 on 300",
  ]
  expect order_shown(tab) == [
    "For 12 hoops, buy 24 lengths of 6,000 mm and 12 sleeves of 200 mm.",
    "This order allows 3 mm for each cut. The offcuts are what's left after the saw.",
    "12 1 × 5742 (section 2) 255",
    "12 1 × 3258 (section 1) 2739",
  ]
  expect tab.has_text(
    css("#cover"),
    "8,150 mm wide, and clip it on at 600 on section 1 and 5142 on section 2.",
  )
}

test "Fit more lettuce gives the example one more tier, from as many lengths" {
  set_time_limit(120s)
  tab = open_example()
  tab.click("Fit more lettuce")
  wait(2s)
  expect tab.is_visible("Now 23 tiers at this width, up from 22.")
  expect tab.value("Width") == "5000" and feet_apart(tab) == 5002.0
  expect section_lengths(tab) == [3149, 5851]
  expect order_shown(tab)[0] == "For 12 hoops, buy 24 lengths of 6,000 mm and 12 sleeves of 200 mm."
}
