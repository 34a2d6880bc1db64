// What gives way when a handle is pulled. Each pull looks for the rise at which the pipe reaches
// the target, and if there's none, the handle stops short.
import ./geometry { Point, bisect }
import ./plan { PipeLength }
import ./shape { Rise, Shape, highest_rise, lowest_rise, shoulder_near }
import ./sketch { Handle, Sketch }

pub data Pull { handle: Handle, to: Point, is_mirrored: Bool }

// The search for a rise is inexact, so a handle that moves less than this, in millimeters, hasn't.
const least_move = 0.01

// A pull that doesn't move its handle gives back the very same shape, and so isn't a step for Undo.
pub fn pulled(shape: Shape, pipe: PipeLength, pull: Pull) -> Shape {
  after = giving_way(shape, pipe, pull)
  moved = Sketch(after, pipe).place_of(pull.handle) - Sketch(shape, pipe).place_of(pull.handle)
  if moved.length() < least_move { shape } else { after }
}

fn giving_way(shape: Shape, pipe: PipeLength, pull: Pull) -> Shape {
  match pull.handle {
    :left_foot => with_span(shape, pipe, -2.0 * pull.to.x)
    :right_foot => with_span(shape, pipe, 2.0 * pull.to.x)
    :peak if pull.is_mirrored => with_height(shape, pipe, pull.to.y)
    :peak => with_peak_at(shape, pipe, pull.to)
    :left_shoulder | :right_shoulder => with_shoulder_pulled(shape, pipe, pull)
  }
}

fn first_rise_where(is_enough: fn(Rise) -> Bool) -> Rise {
  bisect(lowest_rise, highest_rise, rise => is_enough(rise))
}

// The hoop sinks as its feet spread.
pub fn with_span(shape: Shape, pipe: PipeLength, span: F64) -> Shape {
  Shape {
    ..shape,
    rise: first_rise_where(rise => Sketch(Shape { ..shape, rise }, pipe).span <= span),
  }
}

// The feet draw in as the peak goes up.
fn with_height(shape: Shape, pipe: PipeLength, height: F64) -> Shape {
  Shape {
    ..shape,
    rise: first_rise_where(rise => Sketch(Shape { ..shape, rise }, pipe).height >= height),
  }
}

// The peak's place is a share of the span, and the span depends a little on that place. So this
// goes between the two until they agree.
fn with_peak_at(shape: Shape, pipe: PipeLength, target: Point) -> Shape {
  var moved = with_height(shape, pipe, target.y)
  for _ in 0..3 {
    moved.peak_place = (0.5 + target.x / Sketch(moved, pipe).span).clamp(0.2, 0.8)
    moved = with_height(moved, pipe, target.y)
  }

  moved
}

// The feet stay where they are, and the peak pays for a fuller shoulder.
fn with_shoulder_pulled(shape: Shape, pipe: PipeLength, pull: Pull) -> Shape {
  span = Sketch(shape, pipe).span
  rise =
    first_rise_where(rise => Sketch(place_shoulder(shape, span, rise, pull), pipe).span <= span)
  place_shoulder(shape, span, rise, pull)
}

fn place_shoulder(shape: Shape, span: F64, rise: Rise, pull: Pull) -> Shape {
  is_left = pull.handle == :left_shoulder
  peak_x = (shape.peak_place - 0.5) * span
  foot_x = if is_left { -span / 2.0 } else { span / 2.0 }
  shoulder = shoulder_near((pull.to.x - peak_x) / (foot_x - peak_x), pull.to.y / (span * rise))
  Shape {
    ..shape,
    rise,
    left: if is_left or pull.is_mirrored { shoulder } else { shape.left },
    right: if not is_left or pull.is_mirrored { shoulder } else { shape.right },
  }
}
