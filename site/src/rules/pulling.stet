// What gives way when a handle is pulled. Each pull looks for the rise at which the pipe reaches
// the target, and if there's none, the handle stops short.
import ./geometry { Point, bisect }
import ./plan { PipeLength }
import ./shape { Rise, Shape, highest_rise, lowest_rise, shoulder_near }
import ./sketch { Handle, Sketch }

pub data Pull { handle: Handle, to: Point, is_mirrored: Bool }

// The search for a rise is inexact, so a handle that moves less than this, in millimeters, hasn't.
const least_move = 0.01

// The Width reads the same, and the feet are as far apart to within a micrometer.
pub spec fn is_as_wide(shape: Shape, other: Shape, pipe: PipeLength) -> Bool {
  (width, other_width) = (Sketch(shape, pipe).width, Sketch(other, pipe).width)
  identical(shape, other)
    or (width.round() == other_width.round() and (width - other_width).abs() <= 0.001)
}

// A pull that doesn't move its handle gives back the very same shape, and so isn't a step for Undo.
pub fn pulled(shape: Shape, pipe: PipeLength, pull: Pull) -> Shape {
  claim if pull.handle is :left_shoulder | :right_shoulder { is_as_wide(result, shape, pipe) }

  after = giving_way(shape, pipe, pull)
  moved = Sketch(after, pipe).place_of(pull.handle) - Sketch(shape, pipe).place_of(pull.handle)
  if moved.length() < least_move { shape } else { after }
}

fn giving_way(shape: Shape, pipe: PipeLength, pull: Pull) -> Shape {
  claim if pull.handle is :left_shoulder | :right_shoulder { is_as_wide(result, shape, pipe) }

  match pull.handle {
    :left_foot => with_width(shape, pipe, -2.0 * pull.to.x)
    :right_foot => with_width(shape, pipe, 2.0 * pull.to.x)
    :peak if pull.is_mirrored => with_height(shape, pipe, pull.to.y)
    :peak => with_peak_at(shape, pipe, pull.to)
    :left_shoulder | :right_shoulder => with_shoulder_pulled(shape, pipe, pull)
  }
}

fn first_rise_where(is_enough: fn(Rise) -> Bool) -> Rise {
  bisect(lowest_rise, highest_rise, rise => is_enough(rise))
}

// The hoop sinks as its feet spread.
pub fn with_width(shape: Shape, pipe: PipeLength, width: F64) -> Shape {
  Shape {
    ..shape,
    rise: first_rise_where(rise => Sketch(Shape { ..shape, rise }, pipe).width <= width),
  }
}

// The feet draw in as the peak goes up.
fn with_height(shape: Shape, pipe: PipeLength, height: F64) -> Shape {
  Shape {
    ..shape,
    rise: first_rise_where(rise => Sketch(Shape { ..shape, rise }, pipe).height >= height),
  }
}

// The peak's place is a share of the width, and the width depends a little on that place. So this
// goes between the two until they agree.
fn with_peak_at(shape: Shape, pipe: PipeLength, target: Point) -> Shape {
  var moved = with_height(shape, pipe, target.y)
  for _ in 0..3 {
    moved.peak_place = (0.5 + target.x / Sketch(moved, pipe).width).clamp(0.2, 0.8)
    moved = with_height(moved, pipe, target.y)
  }

  moved
}

// The feet stay where they are, and the peak pays for a fuller shoulder for as long as it can.
fn with_shoulder_pulled(shape: Shape, pipe: PipeLength, pull: Pull) -> Shape {
  claim is_as_wide(result, shape, pipe)

  width = Sketch(shape, pipe).width
  rise =
    first_rise_where(rise => Sketch(place_shoulder(shape, width, rise, pull), pipe).width <= width)
  all_the_way = place_shoulder(shape, width, rise, pull)
  if has_width(all_the_way, pipe, width) { return all_the_way }
  part_way = stopping_short(shape, pipe, rise, pull)
  if has_width(part_way, pipe, width) { part_way } else { shape }
}

// The searches are inexact, but mustn't be so by enough to change the Width that's shown.
fn has_width(shape: Shape, pipe: PipeLength, width: F64) -> Bool {
  found = Sketch(shape, pipe).width
  found.is_near(width, 0.001) and found.round() == width.round()
}

// With the rise at one of its limits, the shoulder goes toward the target until that uses just the
// pipe. Going on would draw the feet in under the lowest peak, and spread them under the highest.
fn stopping_short(shape: Shape, pipe: PipeLength, limit: Rise, pull: Pull) -> Shape {
  sketch = Sketch(shape, pipe)
  from = sketch.place_of(pull.handle)
  is_lowest = limit - lowest_rise < highest_rise - limit
  (wide, narrow) = if is_lowest { (from, pull.to) } else { (pull.to, from) }
  share = bisect(0.0, 1.0, tried => {
    short = Pull { ..pull, to: wide + (narrow - wide) * tried }
    Sketch(place_shoulder(shape, sketch.width, limit, short), pipe).width <= sketch.width
  })

  place_shoulder(shape, sketch.width, limit, Pull { ..pull, to: wide + (narrow - wide) * share })
}

fn place_shoulder(shape: Shape, width: F64, rise: Rise, pull: Pull) -> Shape {
  is_left = pull.handle == :left_shoulder
  peak_x = (shape.peak_place - 0.5) * width
  foot_x = if is_left { -width / 2.0 } else { width / 2.0 }
  shoulder = shoulder_near((pull.to.x - peak_x) / (foot_x - peak_x), pull.to.y / (width * rise))
  Shape {
    ..shape,
    rise,
    left: if is_left or pull.is_mirrored { shoulder } else { shape.left },
    right: if not is_left or pull.is_mirrored { shoulder } else { shape.right },
  }
}
