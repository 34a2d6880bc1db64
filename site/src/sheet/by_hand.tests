// What a grower would find with a bender and a tape. This goes by the sheet's numbers and the
// grower's choices alone, and calls none of the code that it checks.
import ../rules/design { Design }

// A line of the table of marks, as it's printed. A straight's radius is 0.
pub data Printed { from: F64, to: F64, length: F64, radius: F64, degrees: F64, chord: F64 }

// A line of the table of racks and aisles. `rack` has its tiers, its height and its clearance.
pub data Place { from: F64, to: F64, rack: (F64, F64, F64)? }

// The pipe at each millimeter, from its left foot at (0, 0).
pub data Bent { pieces: List<Printed>, points: List<(F64, F64)> }

// How far, in millimeters, the outline's rounding and this model's own steps may put a point out.
const slack = 0.005

// Follows the printed marks a millimeter at a time, as a grower would, and stands the result up.
pub fn bent_by_hand(pieces: [Printed]) -> Bent {
  var points: List<(F64, F64)> = [(0.0, 0.0)], x = 0.0, y = 0.0, heading = 0.0
  for piece in pieces {
    half_turn = if piece.radius > 0.0 { 0.5 / piece.radius } else { 0.0 }
    for _ in 0..piece.length.to_int_clamped() {
      x += (heading - half_turn).cos()
      y += (heading - half_turn).sin()
      heading -= 2.0 * half_turn
      points.push((x, y))
    }
  }

  (across, up) = (x / x.hypot(y), y / x.hypot(y))
  Bent { pieces, points: points.map(((px, py)) => (px * across + py * up, py * across - px * up)) }
}

pub fn Bent.at(self, mark: F64) -> (F64, F64) { @points[mark.to_int_clamped()] }
pub fn Bent.span(self) -> F64 { @points[@points.size - 1].0 }

pub fn Bent.height(self) -> F64 {
  @points.map(point => point.1).max() else panic("there's no pipe")
}

// How far a place is from the pipe's middle. It's negative unless the pipe passes over it once.
fn Bent.room_around(self, x: F64, y: F64) -> F64 {
  var nearest = 1e18, passes = 0
  for i in 1..@points.size {
    (px, py) = @points[i]
    nearest = min(nearest, (px - x) * (px - x) + (py - y) * (py - y))
    if py > y and (px < x) != (@points[i - 1].0 < x) { passes += 1 }
  }

  if passes == 1 { nearest.sqrt() } else { -nearest.sqrt() }
}

// How far the nearer end of a level line is from the pipe's wall.
fn Bent.clearance(self, from: F64, to: F64, height: F64, design: Design) -> F64 {
  min(@room_around(from, height), @room_around(to, height)) - F64(design.pipe_diameter) / 2.0
}

pub fn expect_true_marks(bent: Bent, design: Design) {
  var marked = 0.0
  for piece in bent.pieces {
    expect piece.from == marked and piece.to - piece.from == piece.length and piece.length > 0.0
    marked = piece.to
  }

  expect marked == F64(design.pipe_length)
  expect bent.points.all(point => point.1 > -slack)

  bends = bent.pieces.filter(piece => piece.radius > 0.0)
  expect 1 <= bends.size <= design.most_bends
  for bend in bends {
    (from, to) = (bent.at(bend.from), bent.at(bend.to))
    expect design.forms.any(form => F64(form) == bend.radius) and bend.length >= 80.0
    expect bend.degrees.is_near((bend.length / bend.radius).to_degrees(), 0.0501)
    expect bend.chord.is_near((to.0 - from.0).hypot(to.1 - from.1), 0.5 + slack)
  }
}

pub fn expect_true_places(bent: Bent, places: [Place], design: Design) {
  for i, place in places {
    expect i == 0 or places[i - 1].to <= place.from
    if place.rack is none {
      expect_a_true_aisle(bent, place, design)
    } else {
      expect_a_true_rack(bent, place, design)
      expect places.any(it => it.rack is none and (it.to == place.from or it.from == place.to))
    }
  }
}

fn expect_a_true_rack(bent: Bent, place: Place, design: Design) {
  racking = design.racking
  (tiers, top, printed) = place.rack else panic("that's an aisle")
  expect place.to - place.from == F64(racking.rack_width)
  expect F64(racking.fewest_tiers) <= tiers <= F64(racking.most_tiers)
  expect top == F64(racking.leg_height) + F64(racking.tier_height) * tiers

  // The clearance is rounded down, from an outline that's up to 0.25 mm inside the pipe.
  expect printed >= F64(racking.margin)
  expect printed - slack <= bent.clearance(place.from, place.to, top, design) <= printed + 1.25
  expect bent.clearance(place.from, place.to, 0.0, design) >= F64(racking.margin) - slack

  higher = top + F64(racking.tier_height)
  expect tiers == F64(racking.most_tiers)
    or bent.clearance(place.from, place.to, higher, design) < F64(racking.margin) + 0.25
}

fn expect_a_true_aisle(bent: Bent, place: Place, design: Design) {
  middle = ((place.from + place.to) / 2.0).floor()
  headroom = F64(design.racking.headroom)
  expect place.to - place.from == F64(design.racking.aisle_width)
  expect 0.0 < place.from and place.to < bent.span()
  expect bent.clearance(place.from, place.to, 0.0, design) >= -slack
  expect bent.clearance(middle - 150.0, middle + 150.0, headroom, design) >= -slack
}

// `cover` has the two marks that the film is clipped on at, and its width.
pub fn expect_a_true_cover(bent: Bent, cover: (F64, F64, F64)?, design: Design) {
  opening = F64(design.covering.opening)
  (from, to, width) = cover else {
    expect bent.height() <= opening + slack
    return
  }

  // The pipe passes the opening's height within a millimeter of each clip, and is under it beyond.
  for mark, point in bent.points {
    if from < F64(mark) < to { expect point.1 >= opening - slack }
    if F64(mark) < from or to < F64(mark) { expect point.1 <= opening + slack }
  }

  expect bent.height() >= opening - slack

  // Each millimeter of an arc is longer on the outside of the pipe.
  outside = bent.pieces.sum(piece => {
    covered = max(0.0, min(piece.to, to) - max(piece.from, from))
    stretch = if piece.radius > 0.0 { F64(design.pipe_diameter) / 2.0 / piece.radius } else { 0.0 }
    covered * (1.0 + stretch)
  })

  needed = outside + 2.0 * F64(design.covering.hem)
  expect needed - slack <= width <= needed + 1.0 + slack
}
