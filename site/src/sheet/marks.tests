// Where the sheet puts a one-piece hoop's bends, and where they put its feet.
import test_tabs { BrowserTab, css, open_tab }
import ../helpers {
  bend_marks, bends_shown, enter, feet_apart, figures, keep_only_forms, open_farm, pieces_shown,
  stray_shown,
}

with test_tabs

test "three bends keep their marks on the starting design" {
  tab = open_tab("/")
  tab.type("Most bends", "3")
  expect bend_marks(tab) == "459 1703 2668 5332 6297 7541"
}

test "a form that nearly matches a Round hoop leaves the feet at the Width" {
  (pipe, added, width) =
    each((11_000, some(3450), 7004), (7100, none, 4521), (8000, some(2480), 5094))
  tab = open_farm("Round", pipe: pipe)
  if added is some(radius) { enter(tab, "New form's radius", "{radius}") }
  expect tab.value("Width") == "{width}" and feet_apart(tab).is_near(F64(width), 50.0)
  expect stray_shown(tab) <= 58.0 and tab.count(css(".alert")) == 0
}

test "the feet come before nearness to the sketch" {
  tab = open_farm("Windward", pipe: 6100, forms: [1750])
  expect tab.value("Width") == "3545" and 3495.0 <= feet_apart(tab) <= 3595.0
}

test "a second bend doesn't flatten the Gothic" {
  (pipe, width, most) = each((8000, 4608.0, 225.0), (12_000, 6913.0, 325.0))
  tab = open_farm("Gothic", pipe: pipe, most_bends: 2)
  expect stray_shown(tab) <= most and feet_apart(tab).is_near(width, 50.0)
  expect not tab.has_text(css(".figures"), "nearly flat")
}

// The marks, the radius and the turn of the sheet's only bend.
fn only_bend(tab: BrowserTab) -> Text {
  [bend] = bends_shown(tab) else panic("there isn't just one bend")
  "{bend.from} to {bend.to} on {bend.radius}, {bend.turn}"
}

test "one bend puts the feet where they were sketched" {
  tab = open_tab("/")
  keep_only_forms(tab, [600, 1000])
  tab.type("Most bends", "1")
  expect tab.value("Width") == "4608" and feet_apart(tab).is_near(4608.0, 3.0)
  expect only_bend(tab) == "2938 to 5062 on 1000, 121.7°"
  expect stray_shown(tab).is_near(284.0, 2.0) and tab.has_text(css(".figures"), "can't follow")
  expect figures(tab)[..2] == ["3", "12"]
}

test "one bend is made on the form that leaves the pipe nearest to the sketch" {
  tab = open_tab("/")
  tab.type("Most bends", "1")
  expect only_bend(tab) == "2279 to 5721 on 1500, 131.5°"
  expect feet_apart(tab).is_near(4608.0, 2.0) and stray_shown(tab).is_near(175.0, 2.0)

  tab.click("Round")
  expect only_bend(tab) == "1366 to 6634 on 2200, 137.2°"
  expect feet_apart(tab).is_near(5094.0, 1.0) and figures(tab)[..2] == ["4", "16"]
}

test "a form that can't bring the feet in is passed over, or else bent a half turn" {
  tab = open_tab("/")
  tab.click("High wall")
  tab.type("Most bends", "1")
  expect tab.value("Width") == "3977" and feet_apart(tab).is_near(3977.0, 2.0)
  expect only_bend(tab) == "2046 to 5954 on 1500, 149.3°"

  keep_only_forms(tab, [2200])
  expect only_bend(tab) == "545 to 7455 on 2200, 180.0°" and feet_apart(tab) == 4400.0
}

test "one bend on one tight form still gives a sheet" {
  tab = open_tab("/")
  keep_only_forms(tab, [600])
  tab.type("Most bends", "1")
  expect pieces_shown(tab).map(piece => piece.radius) == [0, 600, 0]
  expect not tab.has_text(css(".figures"), "too wide")
}
