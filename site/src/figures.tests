import test_tabs { BrowserTab, css }
import ./helpers { bend_marks, enter, feet_apart, figures, number_in, open_farm, pieces_shown }
import ./rules/design { Design }
import ./rules/shelter { work_out }

with test_tabs

fn feet_warnings(tab: BrowserTab) -> List<Text> {
  tab.texts(css(".alert.warning")).filter(text => text.contains("feet"))
}

test "feet that miss the Width get a warning, on a phone and on paper" {
  tab = open_farm("High wall", pipe: 7500, forms: [1900])
  expect bend_marks(tab) == "703 3688 3812 6797"

  warning = "The finished feet are 3,924 mm apart, but the Width is 3,729 mm. Before you bend, try a form of 1,864 mm or less, or a greater Width."
  tab.resize(360, 740)
  expect tab.is_visible(warning) and not tab.overflows_horizontally(css("html"))
  tab.set_printing(true)
  expect tab.is_visible(warning)
}

test "feet that are 49 mm out get no warning, and 51 mm out do" {
  (form, feet, warnings) = each((2572, 5143.0, 0), (2573, 5145.0, 1))
  tab = open_farm("Round", forms: [form], most_bends: 1)
  expect tab.value("Width") == "5094" and feet_apart(tab) == feet
  expect feet_warnings(tab).size == warnings
}

// Each shape's tightest form goes from a little too tight for a half turn to a little too wide.
test "there's a warning just when the sheet's feet are over 50 mm from the Width, and it gives both" {
  set_time_limit(300s)
  (preset, pipe, first) =
    each(("High wall", 7503, 1887), ("Round", 8002, 2570), ("Windward", 6100, 1794))
  tab = open_farm(preset, pipe: pipe, forms: [], most_bends: each(1, 5))
  var misses = List<Int>()
  for form in first..first + 7 {
    enter(tab, "New form's radius", "{form}")
    (feet, width) =
      (feet_apart(tab).to_int_clamped(), number_in(tab.value("Width")).to_int_clamped())
    figures = "The finished feet are {feet.with_commas()} mm apart, but the Width is {width.with_commas()} mm."
    expect feet_warnings(tab).size == if (feet - width).abs() > 50 { 1 } else { 0 }
    expect feet_warnings(tab).all(warning => warning.starts_with(figures))
    misses.push(feet - width)
    tab.click("Remove the {form} mm form")
  }

  expect misses.any(miss => miss > 50) and misses.any(miss => miss <= 50)
}

test "the warning stays whether or not the hoop can be joined, and its advice ends it" {
  (bought, tables) = each((6500, 3), (4000, 0))
  tab = open_farm("High wall", pipe: 7500, forms: [1900], bought: bought)
  expect tab.count(css("#pieces table")) == tables and feet_warnings(tab).size == 1
  enter(tab, "New form's radius", "1864")
  expect feet_warnings(tab) == []
}

// That takes one-piece feet that only just land, and changed bends that move them the wrong way.
test "a farm that already has a tight enough form isn't told to get one" {
  shelter = work_out(Design {}) else panic("there's no plan")
  expect about_the_feet(shelter, 4560)
    == "The finished feet are 4,613 mm apart, but the Width is 4,560 mm. Before you bend, try a longer bought length."
}

test "a form that's too wide for any fit still makes one bend, with a warning about the feet" {
  tab = open_farm("Round", pipe: 6000, forms: [12_000])
  expect tab.has_text(css(".figures"), "These forms are too wide") and tab.count(css(".sheet")) == 0

  tab.type("Most bends", "1")
  expect pieces_shown(tab).map(piece => "{piece.from} to {piece.to}, {piece.turn}")
    == ["0 to 6000, 28.6°"]
  expect feet_warnings(tab) == [
    "The finished feet are 5,938 mm apart, but the Width is 3,820 mm. Before you bend, try a form of 1,910 mm or less, or a greater Width.",
  ]
  expect figures(tab) == ["0", "0", "1", "None"]
}
