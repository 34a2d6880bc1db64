import test_tabs { BrowserTab, css, open_tab }
import ./helpers { enter, feet_apart, keep_only_forms, stray_shown }

with test_tabs

fn open_shape(preset: Str, pipe: Int) -> BrowserTab {
  tab = open_tab("/")
  tab.click(preset)
  enter(tab, "Pipe length", "{pipe}")
  tab
}

test "a form that nearly matches a Round hoop leaves the feet at the Width" {
  (pipe, added, width) =
    each((11_000, some(3450), 7004), (7100, none, 4521), (8000, some(2480), 5094))
  tab = open_shape("Round", pipe)
  if added is some(radius) { enter(tab, "New form's radius", "{radius}") }
  expect tab.value("Width") == "{width}" and feet_apart(tab).is_near(F64(width), 50.0)
  expect stray_shown(tab) <= 58.0 and tab.count(css(".alert")) == 0
}

test "the feet come before nearness to the sketch" {
  tab = open_shape("Windward", 6100)
  keep_only_forms(tab, [1750])
  expect tab.value("Width") == "3545" and 3495.0 <= feet_apart(tab) <= 3595.0
}
