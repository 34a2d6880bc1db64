import test_tabs { BrowserTab, css, open_tab }
import ../helpers { figures, number_in, path_numbers, pull, size_shown, table_rows }

with test_tabs

// A straight, and then the forms that the page starts with.
const radii = [0.0, 300.0, 600.0, 1000.0, 1500.0, 2200.0]

// A line of the table of marks, as it's printed. A straight's radius is 0.
data Printed { from: F64, to: F64, length: F64, radius: F64 }

fn printed_pieces(tab: BrowserTab) -> List<Printed> {
  table_rows(tab, "pieces").map(cells => {
    is_bend = cells[0] == "Bend"
    numbers = cells[if is_bend { 2 } else { 1 }..].filter_map(cell => cell.to_float())
    Printed {
      from: numbers[0],
      to: numbers[1],
      length: numbers[2],
      radius: if is_bend { numbers[3] } else { 0.0 },
    }
  })
}

// Follows the printed marks a millimeter at a time, as a grower would, and stands the result up.
fn bent_by_hand(pieces: [Printed]) -> List<(F64, F64)> {
  var points: List<(F64, F64)> = [(0.0, 0.0)], x = 0.0, y = 0.0, heading = 0.0
  for piece in pieces {
    half_turn = if piece.radius > 0.0 { 0.5 / piece.radius } else { 0.0 }
    for _ in 0..piece.length.to_int_clamped() {
      x += (heading - half_turn).cos()
      y += (heading - half_turn).sin()
      heading -= 2.0 * half_turn
      points.push((x, y))
    }
  }

  (across, up) = (x / x.hypot(y), y / x.hypot(y))
  points.map(((px, py)) => (px * across + py * up, py * across - px * up))
}

fn expect_a_true_sheet(tab: BrowserTab) {
  pieces = printed_pieces(tab)
  expect pieces.sum(piece => piece.length) == 8000.0
  expect pieces.all(piece => piece.to - piece.from == piece.length)
  expect pieces.all(piece => radii.has(piece.radius))
  expect tab.texts(css(".strip .mark")).map(mark => number_in(mark))
    == [0.0] + pieces.map(piece => piece.to)
  expect tab.texts(css(".total")) == ["The {pieces.size} pieces add up to 8,000 mm of 32 mm pipe."]
  expect figures(tab)[2] == "{pieces.count(piece => piece.radius > 0.0)}"

  points = bent_by_hand(pieces)
  peak = points.map(point => point.1).max() else 0.0
  expect size_shown(tab)
    == ["{(points[8000].0 / 1000.0).to_fixed(2)} m wide", "{(peak / 1000.0).to_fixed(2)} m high"]
  expect tab.has_text(
    css("#pieces"),
    "feet are {points[8000].0.round().to_int_clamped().with_commas()} mm apart",
  )
  expect_true_racks(tab, points)
  expect_a_true_cover(tab, points, pieces)
  expect_a_true_drawing(tab, points, pieces)
  expect_a_true_strip(tab, pieces)
}

fn expect_true_racks(tab: BrowserTab, points: [(F64, F64)]) {
  racks = table_rows(tab, "deck")
    .filter(cells => cells[0] == "Rack")
    .map(cells => cells[2..].map(cell => number_in(cell)))
  expect racks.size > 0 and racks.size == tab.count(css(".rack"))
  expect figures(tab)[..2] == ["{racks.size}", "{tab.count(css(".tier"))}"]
  expect racks.sum(rack => rack[2]) == F64(tab.count(css(".tier")))
  for rack in racks {
    [from, to, tiers, top, clearance] = rack else panic("a rack has five numbers")
    nearest =
      points.map(((x, y)) => min((x - from).hypot(y - top), (x - to).hypot(y - top))).min() else 0.0
    left = (from - (points[8000].0 / 2.0).round()).to_int_clamped()
    expect tab.count(css(".rack[x='{left}'][height='{top.to_int_clamped()}']")) == 1
    for level in [250, top.to_int_clamped() - 400] {
      expect tab.count(css(".tier[transform='translate({left} {level})']")) == 1
    }

    expect to - from == 600.0 and top == 250.0 + 400.0 * tiers
    expect clearance >= 100.0 and (nearest - 16.0).is_near(clearance + 0.5, 1.25)
  }
}

fn expect_a_true_cover(tab: BrowserTab, points: [(F64, F64)], pieces: [Printed]) {
  from = F64(points.find_where(point => point.1 >= 600.0) else 0)
  to = F64(points.find_last_where(point => point.1 >= 600.0) else 0)
  turn = pieces
    .filter(it => it.radius > 0.0)
    .sum(it => max(0.0, min(it.to, to) - max(it.from, from)) / it.radius)
  expect number_in(figures(tab)[3]).is_near(to - from + 16.0 * turn + 300.0 + 1.5, 1.5)
  expect tab.texts(css("#cover strong")) == [figures(tab)[3]]
}

// Each piece is drawn between the places where its marks end up, with its radius and its form's
// color.
fn expect_a_true_drawing(tab: BrowserTab, points: [(F64, F64)], pieces: [Printed]) {
  for i, piece in pieces {
    selector = ".piece:nth-child({i + 1} of .piece)"
    numbers = path_numbers(tab, selector)
    for (mark, at) in [(piece.from, 0), (piece.to, numbers.size - 2)] {
      (x, y) = points[mark.to_int_clamped()]
      expect (numbers[at] - (x - (points[8000].0 / 2.0).round())).hypot(numbers[at + 1] - y) < 0.2
    }

    color = radii.find(piece.radius) else panic("that form isn't listed")
    expect tab.count(css("{selector}.form-{color}")) == 1

    // With y pointing up, the last of an arc's flags has to be 0 for it to turn right.
    if piece.radius > 0.0 {
      expect numbers[2..7] == [piece.radius, piece.radius, 0.0, 0.0, 0.0]
    }
  }

  film = path_numbers(tab, ".film")
  expect film[0] < 0.0 and film[1].is_near(600.0, 40.0) and film[film.size - 1].is_near(600.0, 40.0)
  expect tab.attribute(css(".margin"), "stroke-width") == "{2 * (100 + 16)}"
}

fn expect_a_true_strip(tab: BrowserTab, pieces: [Printed]) {
  boxes = tab.bounding_boxes(css(".strip rect"))
  scale = boxes.sum(box => box.width) / 8000.0
  for i, piece in pieces {
    expect (boxes[i].x - boxes[0].x).is_near(piece.from * scale, 0.1)
    expect boxes[i].width.is_near(piece.length * scale, 0.1)
  }
}

test "a pipe that's bent as the sheet says has the size, the racks and the cover that the page shows" {
  tab = open_tab("/")
  expect_a_true_sheet(tab)
  pull(tab, "Right shoulder", 2100.0, 1700.0)
  expect_a_true_sheet(tab)
  tab.click("Windward")
  expect_a_true_sheet(tab)
}
