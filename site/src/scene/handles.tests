import test_tabs { css, open_tab }
import ../helpers {
  enter, number_in, point_to, pull, size_shown, sketch_length, sketch_points, take_hold_of,
}

with test_tabs

test "spreading a foot lowers the hoop, and the sketch stays as long as the pipe" {
  tab = open_tab("/")
  was_high = number_in(size_shown(tab)[1])
  pull(tab, "Right foot", 2700.0, 0.0)
  expect number_in(size_shown(tab)[0]).is_near(5.4, 0.021)
  expect number_in(size_shown(tab)[1]) < was_high - 0.2
  expect sketch_length(tab).is_near(8000.0, 1.0)
}

test "the peak and the shoulders follow the pointer, and the rest gives way" {
  tab = open_tab("/")
  pull(tab, "Peak", 0.0, 3200.0)
  expect sketch_points(tab)[48].1.is_near(3200.0, 10.0) and sketch_length(tab).is_near(8000.0, 1.0)

  foot = sketch_points(tab)[0]
  pull(tab, "Left shoulder", -1800.0, 1900.0)
  points = sketch_points(tab)
  expect points[24].0.is_near(-1800.0, 10.0) and points[24].1.is_near(1900.0, 10.0)
  expect points[72] == (-points[24].0, points[24].1) and points[0] == foot
  expect points[48].1 < 3100.0 and sketch_length(tab).is_near(8000.0, 1.0)
}

test "a handle that's let go doesn't follow the pointer any more" {
  tab = open_tab("/")
  pull(tab, "Peak", 0.0, 3200.0)
  before = sketch_points(tab)
  point_to(tab, 500.0, 1000.0)
  expect sketch_points(tab) == before
}

test "Escape puts a dragged handle back, even if the pointer goes on moving" {
  tab = open_tab("/")
  before = sketch_points(tab)
  take_hold_of(tab, "Peak")
  point_to(tab, 0.0, 2000.0)
  expect sketch_points(tab) != before
  tab.press("escape")
  point_to(tab, 0.0, 2200.0)
  tab.pointer_up()
  expect sketch_points(tab) == before
}

test "a second finger is ignored, and an interrupted touch changes nothing" {
  tab = open_tab("/")
  before = sketch_points(tab)
  tab.finger_down("Peak", 22.0, 22.0)
  tab.finger_down("Left foot", 22.0, 22.0, finger: 2)
  tab.finger_move(css("#scene"), 50.0, 484.0, finger: 2)
  tab.finger_up(finger: 2)
  expect sketch_points(tab) == before
  tab.finger_move(css("#scene"), 500.0, 200.0)
  expect sketch_points(tab) != before
  tab.cancel_touch()
  expect sketch_points(tab) == before
}

test "an arrow key moves a handle by 10 mm, or by 100 with Shift" {
  tab = open_tab("/")
  peak = sketch_points(tab)[48].1
  tab.press_in("Peak", "up")
  tab.press_in("Peak", "shift+up")
  expect sketch_points(tab)[48].1.is_near(peak + 110.0, 0.2)

  foot = sketch_points(tab)[0].0
  tab.press_in("Left foot", "left")
  expect sketch_points(tab)[0].0.is_near(foot - 10.0, 0.2)
}

test "a hoop that's pulled flat says why it has no racks" {
  tab = open_tab("/")
  pull(tab, "Peak", 0.0, -300.0)
  expect tab.count(css(".rack")) == 0
  expect tab.is_visible("No aisle has 1,800 mm of headroom. Raise the peak, or ask for less.")
}

test "a handle that's taken by its edge doesn't jump to the pointer" {
  tab = open_tab("/")
  peak = sketch_points(tab)[48].1
  tab.point_at("Peak", 22.0, 6.0)
  tab.pointer_down()
  tab.point_at("Peak", 30.0, 6.0)
  tab.pointer_up()
  expect sketch_points(tab)[48].1.is_near(peak, 10.0)
}

test "a handle can be dragged straight after typing in a field, with no Enter between" {
  tab = open_tab("/")
  tab.type("Pipe diameter", "40")
  pull(tab, "Peak", 0.0, 2400.0)
  expect sketch_points(tab)[48].1.is_near(2400.0, 10.0)
  expect tab.has_text(css(".total"), "of 40 mm pipe")
}

test "a shoulder that's pushed out lowers the peak, and then stops short of moving the feet" {
  tab = open_tab("/")
  enter(tab, "Width", "6500")

  // The lowest that the peak can go is 0.22 of the width.
  for peak in ["1917", "1759", "1532", "1430", "1430", "1430", "1430", "1430"] {
    tab.press_in("Left shoulder", "shift+left")
    expect tab.value("Width") == "6500" and tab.value("Height") == peak
  }
}

test "a shoulder that's pushed in under the highest peak doesn't spread the feet" {
  tab = open_tab("/")
  enter(tab, "Width", "3200")
  expect tab.value("Width") == "3212"
  for _ in 0..4 { tab.press_in("Left shoulder", "shift+right") }
  expect tab.value("Width") == "3212"
  pull(tab, "Right shoulder", 600.0, 1500.0)
  expect tab.value("Width") == "3212"

  // Nothing moved, so the last step is still the width that was typed.
  tab.click("Undo")
  expect tab.value("Width") == "4608"
}
