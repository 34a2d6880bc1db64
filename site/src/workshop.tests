import test_tabs { css, open_blank_tab, open_tab }
import ./helpers { enter, figures, point_to, pull, sketch_points, take_hold_of }

with test_tabs

test "a whole drag is one step for Undo, and Redo brings it back" {
  tab = open_tab("/")
  before = sketch_points(tab)
  take_hold_of(tab, "Peak")
  for y in [2800.0, 2600.0, 2400.0] { point_to(tab, 0.0, y) }
  tab.pointer_up()
  after = sketch_points(tab)

  tab.click("Undo")
  expect sketch_points(tab) == before and after != before and tab.is_disabled("Undo")
  tab.press("ctrl+shift+z")
  expect sketch_points(tab) == after and tab.is_disabled("Redo")
}

test "a click on a handle, or the same entry again, leaves nothing to undo" {
  tab = open_tab("/")
  tab.click("Peak")
  tab.click("Gothic")
  enter(tab, "Pipe length", "8000")
  expect tab.is_disabled("Undo")
}

test "Undo in the middle of a drag takes back just that drag" {
  tab = open_tab("/")
  tab.click("Gable")
  gable = sketch_points(tab)
  take_hold_of(tab, "Peak")
  point_to(tab, 0.0, 2000.0)
  tab.press("ctrl+z")
  point_to(tab, 0.0, 2200.0)
  tab.pointer_up()
  expect sketch_points(tab) == gable
}

test "Undo puts the controls back too" {
  tab = open_tab("/")
  tab.click("Racks and cover")
  tab.type("Most tiers", "3")
  enter(tab, "Rack width", "450")
  tab.click("Undo")
  tab.click("Undo")
  expect tab.value("Most tiers") == "5"
    and tab.value("Rack width") == "600"
    and tab.is_disabled("Undo")
}

test "the design is still there after a reload, but a drag that wasn't finished isn't" {
  tab = open_tab("/")
  pull(tab, "Left foot", -2000.0, 0.0)
  kept = sketch_points(tab)
  take_hold_of(tab, "Peak")
  point_to(tab, 0.0, 2000.0)
  tab.reload()
  expect sketch_points(tab) == kept
}

test "a second tab follows the first, whose Undo can't wipe out the second's work" {
  first = open_tab("/")
  first.click("Gable")
  second = open_tab("/")
  enter(second, "Pipe length", "9000")
  expect first.value("Pipe length") == "9000" and first.is_disabled("Undo")
}

test "a saved design that can't be read gives way to the first one" {
  tab = open_blank_tab()
  tab.store(:local, "design", `{"pipe_length":-5}`)
  tab.visit("/")
  expect tab.value("Pipe length") == "8000" and figures(tab)[0] == "4"
}

test "the page still works when the browser can't save" {
  tab = open_tab("/")
  tab.set_storage_full(true)
  enter(tab, "Pipe length", "9000")
  expect tab.has_text(css(".total"), "up to 9,000 mm")
}

type Next = drag | touch_a_handle | cancel_a_drag | pick_a_shape | search

// What the page shows after a length is typed and the pointer goes elsewhere, and after each Undo.
fn after_typing(browser: Str, field: Str, presses_enter: Bool, next: Next) -> List<Text> {
  tab = open_tab("/", browser: browser)
  tab.type(field, "5000")
  if presses_enter { tab.press("enter") }
  match next {
    :drag => pull(tab, "Right foot", 2900.0, 0.0)
    :touch_a_handle => tab.click("Peak")
    :cancel_a_drag => {
      take_hold_of(tab, "Peak")
      point_to(tab, 0.0, 2000.0)
      tab.press("escape")
      tab.pointer_up()
    }
    :pick_a_shape => tab.click("Gable")
    :search => tab.click("Fit more lettuce")
  }

  var shown: List<Text> = ["{tab.count(css(".held, [aria-busy=true]"))} under way"]
  tab.press("escape")
  while not tab.is_disabled("Undo") {
    shown += tab.texts(css("#pieces"))
    tab.click("Undo")
  }

  tab.close()
  shown
}

test "a length that's typed and left does just what Enter would, whatever the pointer does next" {
  set_time_limit(120s)
  (field, next) = (each("Pipe length", "Width"), each(Next.all))
  expect after_typing("one", field, false, next) == after_typing("other", field, true, next)
}

test "an arrow key that can't move its handle leaves Redo as it was" {
  tab = open_tab("/")
  tab.click("Gable")
  tab.click("Round")
  round = sketch_points(tab)
  tab.click("Undo")
  tab.press_in("Left foot", "up")
  expect not tab.is_disabled("Redo")
  tab.click("Redo")
  expect sketch_points(tab) == round
}
