import test_tabs { BrowserTab, css, open_tab }
import ../helpers {
  bends_shown, enter, figures, keep_only_forms, number_in, pull, size_shown, sketch_length,
  sketch_points,
}

with test_tabs

test "another pipe keeps the shape, and the marks add up to its length" {
  tab = open_tab("/")
  width = number_in(tab.value("Width"))
  enter(tab, "Pipe length", "6000")
  expect number_in(tab.value("Width")).is_near(width * 0.75, 1.0)
  expect sketch_length(tab).is_near(6000.0, 1.0)
  expect tab.has_text(css(".total"), "up to 6,000 mm")
    and tab.texts(css(".strip .mark")).last() == "6000"
}

test "a length that makes no sense is turned down, with the reason" {
  tab = open_tab("/")
  tab.type("Pipe length", each("80", "", "8.5", "long"))
  tab.click(css("h1"))
  expect tab.is_visible("Pipe length: enter whole millimeters, from 2,000 to 15,000.")
  expect tab.value("Pipe length") == "8000" and tab.has_text(css(".total"), "up to 8,000 mm")
}

test "only the forms that are listed are used, and with none there's no sheet" {
  tab = open_tab("/")
  keep_only_forms(tab, [])
  expect tab.is_visible("There's nothing to bend the pipe on. Add one of the farm's bending forms.")
  expect tab.count(css(".sheet")) == 0 and tab.count(css(".rack")) == 0

  enter(tab, "New form's radius", "12000")
  expect tab.has_text(css(".figures"), "These forms are too wide")

  enter(tab, "New form's radius", "750")
  bends = bends_shown(tab)
  expect bends.size > 0 and bends.all(bend => bend.radius == 750)
  expect tab.texts(css(".forms li")) == ["750", "12000"]
}

test "a form can't be listed twice, or be too tight, or be a ninth" {
  tab = open_tab("/")
  enter(tab, "New form's radius", "600")
  expect tab.is_visible("The 600 mm form is already listed.")
  enter(tab, "New form's radius", "20")
  expect tab.is_visible("A form's radius: enter whole millimeters, from 150 to 12,000.")
  expect tab.count(css(".forms li")) == 5
  for radius in ["700", "800", "900"] { enter(tab, "New form's radius", radius) }
  expect tab.is_visible("That's all 8 forms. Remove one to add another.")
}

test "with too few bends, the page warns that the pipe strays from the sketch" {
  tab = open_tab("/")
  expect not tab.has_text(css(".figures"), "can't follow")
  tab.type("Most bends", "1")
  expect figures(tab)[2] == "1" and tab.has_text(css(".figures"), "can't follow")
}

test "a width or a height can be typed, and one that's out of reach stops at the nearest" {
  tab = open_tab("/")
  tab.click("Round")

  // Half a circle that's 8,000 long has a radius of 2,546.
  expect size_shown(tab)[0] == "5.09 m wide" and number_in(tab.value("Height")).is_near(2546.0, 1.0)
  enter(tab, "Width", "4200")
  expect size_shown(tab)[0] == "4.20 m wide"
  enter(tab, "Height", "2400")
  expect sketch_points(tab)[48].1 == 2400.0
  enter(tab, "Width", "99999")
  expect number_in(tab.value("Width")) < 8000.0 and sketch_length(tab).is_near(8000.0, 1.0)
}

test "the peak leans only while the sides may differ, and the switch evens them out again" {
  tab = open_tab("/")
  pull(tab, "Peak", 600.0, 2900.0)
  expect sketch_points(tab)[48].0 == 0.0
  tab.click("Keep both sides the same")
  pull(tab, "Peak", 600.0, 2900.0)
  expect sketch_points(tab)[48].0.is_near(600.0, 10.0)
  tab.click("Keep both sides the same")
  expect sketch_points(tab)[48].0 == 0.0
  tab.click("Windward")
  expect not tab.is_checked("Keep both sides the same")
}

test "sharp corners are bent on tighter forms" {
  tab = open_tab("/")
  tab.click("Round")
  expect bends_shown(tab).all(bend => bend.radius == 2200)
  tab.type("Round shoulders", "0")
  tab.type("Round peak", "0")
  expect bends_shown(tab).any(bend => bend.radius == 300)
  expect tab.texts(css(".slider .muted"))[1..] == ["0%", "0%"]
}

test "a flat top gets a warning about rain, and no starting shape does" {
  tab = open_tab("/")
  for preset in ["Round", "Gothic", "High wall", "Gable", "Windward"] {
    tab.click(preset)
    expect tab.count(css(".alert")) == 0
  }

  tab.click("Gable")
  pull(tab, "Right shoulder", 1900.0, 2400.0)
  expect tab.has_text(css(".figures"), "rain may pool")
}

test "the distance from the sketch counts feet that land far outside it" {
  tab = open_tab("/")
  tab.click("High wall")
  tab.type("Most bends", "1")
  keep_only_forms(tab, [4000])

  // The whole pipe turns two radians, so its feet are 8,000 × sin 1 apart. Each is half the
  // difference beyond the sketch's.
  expect tab.value("Width") == "3977" and tab.has_text(css("#pieces"), "feet are 6,732 mm apart")
  expect tab.texts(css(".figure .note"))[2] == "within 1,378 mm of your sketch"
}

test "the roundness sliders and the mirror keep the Width" {
  tab = open_tab("/")
  tab.click("High wall")
  enter(tab, "Width", "4000")
  for slider in ["Round shoulders", "Round peak"] {
    tab.type(slider, "0")
    expect tab.value(slider) == "0" and tab.value("Width") == "4000"
  }

  tab.click("Windward")
  enter(tab, "Width", "4500")
  tab.click("Keep both sides the same")
  expect tab.is_checked("Keep both sides the same") and tab.value("Width") == "4500"
}

test "a slider that goes past the peak's limit and comes back loses nothing" {
  tab = open_tab("/")
  enter(tab, "Width", "100")
  (width, before) = (tab.value("Width"), sketch_points(tab))
  slider = tab.bounding_box("Round shoulders")
  tab.point_at("Round shoulders", slider.width - 2.0, slider.height / 2.0)
  tab.pointer_down()
  tab.point_at("Round shoulders", 2.0, slider.height / 2.0)
  expect tab.value("Round shoulders") == "0" and tab.value("Width") != width
  tab.point_at("Round shoulders", slider.width - 2.0, slider.height / 2.0)
  tab.pointer_up()
  expect sketch_points(tab) == before
}

fn stock_shown(tab: BrowserTab) -> List<Text> {
  ["Bought length", "Sleeve", "Hoops", "Saw cut"].map(field => tab.value(field))
}

test "what's bought is saved, shared and undone, and the bought length can be cleared" {
  tab = open_tab("/")
  expect stock_shown(tab) == ["", "200", "10", "0"]
  enter(tab, "Bought length", "5,800")
  enter(tab, "Saw cut", "4")
  enter(tab, "Sleeve", "150")
  enter(tab, "Hoops", "37")
  tab.click("Copy link")
  (_, fragment) = (tab.copied() else panic("nothing was copied")).cut('#')
  expect stock_shown(open_tab("/#{fragment else ""}", browser: "phone"))
    == ["5800", "150", "37", "4"]

  enter(tab, "Bought length", "")
  expect stock_shown(tab) == ["", "150", "37", "4"]
  tab.click("Undo")
  tab.click("Undo")
  tab.reload()
  expect stock_shown(tab) == ["5800", "150", "10", "4"] and tab.value("Pipe length") == "8000"
}

test "a bought length, a sleeve, a number of hoops or a saw cut is refused outside its limits" {
  (field, low, high, advice) = each(
    ("Bought length", 2000, 15_000, "enter whole millimeters, from 2,000 to 15,000."),
    ("Sleeve", 50, 500, "enter whole millimeters, from 50 to 500."),
    ("Hoops", 1, 100, "enter a whole number, from 1 to 100."),
    ("Saw cut", 0, 10, "enter whole millimeters, from 0 to 10."),
  )
  tab = open_tab("/")
  for wrong in ["{low - 1}", "{high + 1}", "2.5", "some"] {
    enter(tab, field, wrong)
    expect tab.is_visible("{field}: {advice}") and tab.is_disabled("Undo")
    expect stock_shown(tab) == ["", "200", "10", "0"]
  }

  for limit in [low, high] {
    enter(tab, field, "{limit}")
    expect tab.value(field) == "{limit}"
  }
}

test "only the bought length may be left blank, and only the hoops aren't in millimeters" {
  tab = open_tab("/")
  expect tab.attribute("Bought length", "placeholder") == "One piece"
  expect tab.attribute("Hoops", "placeholder") is none
  expect tab.texts(css("fieldset label"))[2..5] == ["Bought length mm", "Sleeve mm", "Hoops"]
  enter(tab, "Hoops", "")
  expect tab.is_visible("Hoops: enter a whole number, from 1 to 100.")
    and tab.value("Hoops") == "10"
}
