import test_tabs { css, open_tab, wait }
import ./helpers { bends_shown, enter, open_farm }

with test_tabs

test "the replay makes the sheet's bends in order, and then gives the handles back" {
  tab = open_tab("/")
  tab.set_frame_rate(10)
  second = bends_shown(tab)[1]
  tab.click("Watch it bend")
  expect tab.count(css(".bend-number")) == 0 and tab.count(css(".handle")) == 0
  wait(3500ms)
  expect tab.texts(css(".replay p"))
    == ["Bend 2: from {second.from} to {second.to}, on the {second.radius} mm form"]
  expect tab.texts(css(".bend-number")) == ["1", "2"]
  wait(7s)
  expect tab.count(css(".handle")) == 5 and tab.is_visible("Watch it bend")
}

test "Stop, Escape or a change of design ends the replay for good" {
  tab = open_tab("/")
  tab.click("Watch it bend")
  wait(1500ms)
  way = each("Stop", "Gable", "escape")
  if way == "escape" { tab.press(way) } else { tab.click(way) }
  expect tab.count(css(".replay")) == 0
  wait(2s)
  expect tab.count(css(".replay")) == 0 and tab.count(css(".handle")) == 5
}

test "Watch it bend gives the sheet's marks, or none" {
  tab = open_farm("Round", forms: [2200], most_bends: 1, bought: 3000)
  tab.click("Watch it bend")
  wait(1500ms)
  expect tab.is_visible("Bend 1: on the 2200 mm form")
  enter(tab, "Bought length", "5468")
  tab.click("Watch it bend")
  wait(1500ms)
  expect tab.is_visible("Bend 1: from 100 to 5368 on section 2, on the 2200 mm form")
}
