// Where the shelter's millimeters fall in the picture. The scale depends only on the pipe's length,
// so it holds still while the hoop is pulled, and the pipe just fits when it's lying straight.
import ../rules/geometry { Point }

pub const width = 1000.0
pub const height = 560.0
pub const deck = 484.0

pub data Camera { scale: F64 }

pub fn Camera.new(pipe_length: Int) -> Camera { Camera { scale: 0.98 * width / F64(pipe_length) } }

pub fn Camera.to_picture(self, point: Point) -> Point {
  Point { x: width / 2.0 + point.x * @scale, y: deck - point.y * @scale }
}

pub fn Camera.from_picture(self, point: Point) -> Point {
  Point { x: point.x - width / 2.0, y: deck - point.y } / @scale
}

// A transform for a group that's drawn in millimeters, with y pointing up.
pub fn Camera.in_millimeters(self) -> Text {
  "translate({width / 2.0} {deck}) scale({@scale} {-@scale})"
}

// A transform for a label or a handle, which is the same size whatever the scale.
pub fn Camera.pinned_to(self, point: Point) -> Text {
  at = @to_picture(point)
  "translate({at.x.to_fixed(2)} {at.y.to_fixed(2)})"
}

pub fn path_through(points: [Point]) -> Text {
  "M " + points.map(point => "{point.x.to_fixed(1)} {point.y.to_fixed(1)}").join(" L ")
}
