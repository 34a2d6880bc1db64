// The shelter's cross-section. The roof deck is at y = 0, and y points up.

pub data Point { x: F64 = 0.0, y: F64 = 0.0 }
pub Point is vector

pub fn Point.length(self) -> F64 { (@x * @x + @y * @y).sqrt() }
pub fn Point.dot(self, other: Point) -> F64 { @x * other.x + @y * other.y }

pub fn Point.mirrored(self) -> Point { Point { ..self, x: -@x } }

// This is positive if `other` points to the left of self.
pub fn Point.cross(self, other: Point) -> F64 { @x * other.y - @y * other.x }

// How far this is from the nearest place between two different points.
pub fn Point.distance_to_line(self, from: Point, to: Point) -> F64 {
  line = to - from
  share = ((self - from).dot(line) / line.dot(line)).clamp(0.0, 1.0)
  (self - (from + line * share)).length()
}

// The angle from the x axis, counterclockwise and in radians.
pub fn Point.heading(self) -> F64 { @y.atan2(@x) }

pub fn direction(heading: F64) -> Point { Point { x: heading.cos(), y: heading.sin() } }

// A place on a curve, and which way the curve is going there. A hoop runs from its left foot to its
// right one, so its heading only ever falls, and is zero at the top.
pub data Pose { at: Point, heading: F64 }

// The point that's this far toward the inside of the hoop.
pub fn Pose.inward(self, distance: F64) -> Point {
  @at + Point { x: @heading.sin(), y: -@heading.cos() } * distance
}

pub fn Pose.is_behind(self, point: Point) -> Bool { direction(@heading).dot(point - @at) > 0.0 }

// Goes on for `distance`, turning right on a circle of this radius, or straight if there's none.
pub fn Pose.advance(self, distance: F64, radius: F64?) -> Pose {
  circle = radius else return Pose { ..self, at: @at + direction(@heading) * distance }
  turn = distance / circle
  chord = 2.0 * circle * (turn / 2.0).sin()
  Pose { at: @at + direction(@heading - turn / 2.0) * chord, heading: @heading - turn }
}

// How far this pose and a later one are from where their lines meet. If they're in line, that's
// halfway.
pub fn Pose.distances_to_corner(self, later: Pose) -> (F64, F64) {
  chord = later.at - @at
  (leaving, arriving) = (direction(@heading), direction(later.heading))
  spread = arriving.cross(leaving)
  if spread < 1e-6 { return (chord.length() / 2.0, chord.length() / 2.0) }
  (arriving.cross(chord) / spread, chord.cross(leaving) / spread)
}

// Finds where `is_past` turns true. The answer is `low` if it always is, and `high` if it never is.
pub fn bisect(low: F64, high: F64, is_past: fn(F64) -> Bool) -> F64 {
  var before = low, after = high
  for _ in 0..30 {
    middle = (before + after) / 2.0
    if is_past(middle) { after = middle } else { before = middle }
  }

  after
}
