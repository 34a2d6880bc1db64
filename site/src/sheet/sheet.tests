import test_tabs { BrowserTab, css, open_tab }
import ../helpers {
  bend_marks, enter, figures, keep_only_forms, number_in, open_farm, path_numbers, pieces_shown,
  pull, size_shown, sketch_points, stray_shown, table_rows,
}
import ../rules/cover { Covering }
import ../rules/layout { Racking }
import ./by_hand {
  Bent, Place, Printed, bent_by_hand, expect_a_true_cover, expect_true_marks, expect_true_places,
}

with test_tabs

// What the page starts with, written out so that the tests don't take the code's word for it.
const first_choices = Design {
  pipe_length: 8000,
  pipe_diameter: 32,
  forms: [300, 600, 1000, 1500, 2200],
  most_bends: 5,
  racking: Racking {
    rack_width: 600,
    leg_height: 250,
    tier_height: 400,
    fewest_tiers: 2,
    most_tiers: 5,
    aisle_width: 600,
    headroom: 1800,
    margin: 100,
  },
  covering: Covering { opening: 600, hem: 150 },
}

fn printed_pieces(tab: BrowserTab) -> List<Printed> {
  pieces_shown(tab).map(piece => Printed {
    from: F64(piece.from),
    to: F64(piece.to),
    length: F64(piece.length),
    radius: F64(piece.radius),
    degrees: if piece.number > 0 { number_in(piece.turn.replace("°", "")) } else { 0.0 },
    chord: F64(piece.chord),
  })
}

fn printed_places(tab: BrowserTab) -> List<Place> {
  table_rows(tab, "deck").map(cells => {
    is_rack = cells[0] == "Rack"
    numbers = cells[if is_rack { 2 } else { 1 }..].map(cell => number_in(cell))
    rack = if is_rack { some((numbers[2], numbers[3], numbers[4])) } else { none }
    Place { from: numbers[0], to: numbers[1], rack }
  })
}

// `chosen` is what was entered. Its shape isn't used, since the marks say what the hoop is.
fn expect_a_true_sheet(tab: BrowserTab, chosen: Design) {
  pieces = printed_pieces(tab)
  bent = bent_by_hand(pieces)
  expect_true_marks(bent, chosen)
  expect tab.texts(css(".strip .mark")).map(mark => number_in(mark))
    == [0.0] + pieces.map(piece => piece.to)
  expect tab.texts(css(".total")) == [
    "The {pieces.size} pieces add up to {chosen.pipe_length.with_commas()} mm of {chosen.pipe_diameter} mm pipe.",
  ]
  expect figures(tab)[2] == "{pieces.count(piece => piece.radius > 0.0)}"
  expect size_shown(tab) == [
    "{(bent.span() / 1000.0).to_fixed(2)} m wide",
    "{(bent.height() / 1000.0).to_fixed(2)} m high",
  ]
  expect tab.has_text(
    css("#pieces"),
    "feet are {bent.span().round().to_int_clamped().with_commas()} mm apart",
  )
  expect_a_true_stray(tab, bent)
  expect_true_racks(tab, bent, chosen)
  expect_true_film(tab, bent, chosen)
  expect_a_true_drawing(tab, bent, chosen)
  expect_a_true_strip(tab, pieces, F64(chosen.pipe_length))
}

// Where the picture has the left foot.
fn foot_of(bent: Bent) -> F64 { -(bent.span() / 2.0).round() }

// The figure is rounded up, and the sketch and the bent pipe are each known to under a millimeter.
fn expect_a_true_stray(tab: BrowserTab, bent: Bent) {
  foot = foot_of(bent)
  sketch = sketch_points(tab).map(((x, y)) => (x - foot, y))
  from_pipe =
    sketch.filter_map(((x, y)) => bent.points.map(point => (point.0 - x).hypot(point.1 - y)).min())
  pipe = bent.points.chunks(10).map(chunk => chunk[0]) + [(bent.span(), 0.0)]
  from_sketch = pipe.map(point => distance_to_path(point, sketch))
  stray = (from_pipe + from_sketch).max() else panic("there's no sketch")
  expect stray - 0.6 <= stray_shown(tab) <= stray + 1.1
}

fn distance_to_path(point: (F64, F64), path: [(F64, F64)]) -> F64 {
  var nearest = 1e18
  for i in 1..path.size {
    (x, y) = (point.0 - path[i].0, point.1 - path[i].1)
    (across, up) = (path[i - 1].0 - path[i].0, path[i - 1].1 - path[i].1)
    share = ((x * across + y * up) / (across * across + up * up)).clamp(0.0, 1.0)
    nearest = min(nearest, (x - share * across).hypot(y - share * up))
  }

  nearest
}

fn expect_true_racks(tab: BrowserTab, bent: Bent, chosen: Design) {
  places = printed_places(tab)
  expect_true_places(bent, places, chosen)
  expect tab.has_text(css("#deck"), "Your margin is {chosen.racking.margin} mm.")

  racks = places.filter_map(place => place.rack)
  expect racks.size > 0 and racks.size == tab.count(css(".rack"))
  expect places.size - racks.size == tab.count(css(".aisle"))
  expect figures(tab)[..2] == ["{racks.size}", "{tab.count(css(".tier"))}"]
  expect racks.sum(rack => rack.0) == F64(tab.count(css(".tier")))
  for place in places {
    left = (foot_of(bent) + place.from).to_int_clamped()
    box = "[x='{left}'][width='{(place.to - place.from).to_int_clamped()}']"
    top = place.rack.map(rack => rack.1.to_int_clamped()) else {
      expect tab.count(css(".aisle{box}[height='{chosen.racking.headroom}']")) == 1
      continue
    }

    expect tab.count(css(".rack{box}[height='{top}']")) == 1
    for level in [chosen.racking.leg_height, top - chosen.racking.tier_height] {
      expect tab.count(css(".tier[transform='translate({left} {level})']")) == 1
    }
  }
}

fn expect_true_film(tab: BrowserTab, bent: Bent, chosen: Design) {
  words = tab.texts(css("#cover p"))[0].words().list()
  [width, from, to, hem] = words.filter_map(word => word.replace(",", "").to_float())
    else panic("the cover has four numbers")
  expect_a_true_cover(bent, (from, to, width), chosen)
  expect hem == F64(chosen.covering.hem)
  expect tab.texts(css("#cover strong")) == [figures(tab)[3]]

  // The film is drawn off the pipe, by a distance that goes with the pipe's length.
  (opening, offset) = (F64(chosen.covering.opening), F64(chosen.pipe_length) / 200.0)
  film = path_numbers(tab, ".film")
  expect film[0] < 0.0
    and film[1].is_near(opening, offset)
    and film[film.size - 1].is_near(opening, offset)
}

// Each piece is drawn between the places where its marks end up, with its radius and its form's
// color.
fn expect_a_true_drawing(tab: BrowserTab, bent: Bent, chosen: Design) {
  radii = [0.0] + chosen.forms.map(form => F64(form))
  for i, piece in bent.pieces {
    selector = ".piece:nth-child({i + 1} of .piece)"
    numbers = path_numbers(tab, selector)
    for (mark, at) in [(piece.from, 0), (piece.to, numbers.size - 2)] {
      (x, y) = bent.at(mark)
      expect (numbers[at] - (foot_of(bent) + x)).hypot(numbers[at + 1] - y) < 0.2
    }

    color = radii.find(piece.radius) else panic("that form isn't listed")
    expect tab.count(css("{selector}.form-{color}")) == 1

    // With y pointing up, the last of an arc's flags has to be 0 for it to turn right.
    if piece.radius > 0.0 {
      expect numbers[2..7] == [piece.radius, piece.radius, 0.0, 0.0, 0.0]
    }
  }

  expect tab.attribute(css(".margin"), "stroke-width")
    == "{2 * chosen.racking.margin + chosen.pipe_diameter}"
}

fn expect_a_true_strip(tab: BrowserTab, pieces: [Printed], pipe: F64) {
  boxes = tab.bounding_boxes(css(".strip rect"))
  scale = boxes.sum(box => box.width) / pipe
  for i, piece in pieces {
    expect (boxes[i].x - boxes[0].x).is_near(piece.from * scale, 0.1)
    expect boxes[i].width.is_near(piece.length * scale, 0.1)
  }
}

test "a pipe that's bent as the sheet says has the size, the racks and the cover that the page shows" {
  tab = open_tab("/")
  expect_a_true_sheet(tab, first_choices)
  pull(tab, "Right shoulder", 2100.0, 1700.0)
  expect_a_true_sheet(tab, first_choices)
  tab.click("Windward")
  expect_a_true_sheet(tab, first_choices)
}

test "the sheet is true for a 6,500 mm Gothic, where one rack has just its margin" {
  tab = open_tab("/")
  enter(tab, "Pipe length", "6500")
  expect_a_true_sheet(tab, Design { ..first_choices, pipe_length: 6500 })
}

// No two of a farm's numbers are alike, so a field that's wired to the wrong choice would show.
const large_farm = Design {
  pipe_length: 12_345,
  pipe_diameter: 49,
  forms: [450, 1826, 3100],
  most_bends: 7,
  racking: Racking {
    rack_width: 815,
    leg_height: 120,
    tier_height: 530,
    fewest_tiers: 3,
    most_tiers: 6,
    aisle_width: 701,
    headroom: 2050,
    margin: 235,
  },
  covering: Covering { opening: 1100, hem: 75 },
}

const small_farm = Design {
  pipe_length: 4801,
  pipe_diameter: 19,
  forms: [275],
  most_bends: 3,
  racking: Racking {
    rack_width: 350,
    leg_height: 40,
    tier_height: 210,
    fewest_tiers: 1,
    most_tiers: 4,
    aisle_width: 425,
    headroom: 900,
    margin: 0,
  },
  covering: Covering { opening: 130, hem: 310 },
}

fn enter_choices(tab: BrowserTab, chosen: Design) {
  enter(tab, "Pipe length", "{chosen.pipe_length}")
  enter(tab, "Pipe diameter", "{chosen.pipe_diameter}")
  keep_only_forms(tab, chosen.forms.map(radius => Int(radius)))
  tab.type("Most bends", "{chosen.most_bends}")

  racking = chosen.racking
  tab.click("Racks and cover")
  enter(tab, "Rack width", "{racking.rack_width}")
  enter(tab, "Margin from the pipe", "{racking.margin}")
  enter(tab, "Tier height", "{racking.tier_height}")
  enter(tab, "Leg height", "{racking.leg_height}")
  tab.type("Fewest tiers", "{racking.fewest_tiers}")
  tab.type("Most tiers", "{racking.most_tiers}")
  enter(tab, "Aisle width", "{racking.aisle_width}")
  enter(tab, "Headroom", "{racking.headroom}")
  enter(tab, "Sides open up to", "{chosen.covering.opening}")
  enter(tab, "Hem at each edge", "{chosen.covering.hem}")
}

test "the sheet is true for a farm that has changed every setting" {
  set_time_limit(120s)
  chosen = each(large_farm, small_farm)
  tab = open_tab("/")
  enter_choices(tab, chosen)
  for preset in ["Round", "Gable", "Windward"] {
    tab.click(preset)
    expect_a_true_sheet(tab, chosen)
  }
}

test "a hoop that's one bend from end to end is called that" {
  tab = open_farm("Round", forms: [each(2572, 2573, 2600)], most_bends: 1)
  expect bend_marks(tab) == "0 8000"
  expect tab.texts(css(".total")) == ["The hoop is a single bend, 8,000 mm of 32 mm pipe."]
}
