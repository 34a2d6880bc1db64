// The curve that the grower pulls on: a shape, drawn smoothly through its five handles, at just the
// size that uses the whole pipe. Each half is two cubic Bézier curves that meet at the shoulder.
import math { pi }
import ./geometry { Point, Pose, direction }
import ./plan { PipeLength }
import ./shape { Roundness, Shape, Shoulder }

// How many steps each of the four curves is drawn in.
const steps = 24

pub table Handle | label: Str {
  left_foot      | "Left foot"
  left_shoulder  | "Left shoulder"
  peak           | "Peak"
  right_shoulder | "Right shoulder"
  right_foot     | "Right foot"
}

// The feet are equally far from x = 0, and `width` is between them. It's the page's Width. The bent
// pipe's feet may land elsewhere, and the distance between those is always called a span.
pub type Sketch {
  pub readonly poses: List<Pose>,
  pub readonly width: F64,
  pub readonly height: F64,
  pub readonly is_symmetric: Bool,
}

pub fn Sketch.new(shape: Shape, pipe_length: PipeLength) -> Sketch {
  unit = unit_curve(shape)
  width = F64(pipe_length) / length_of(unit)
  poses = unit.map(pose => Pose { ..pose, at: pose.at * width })
  Sketch { poses, width, height: width * shape.rise, is_symmetric: shape.is_symmetric() }
}

// The figure in the Width field.
pub fn Sketch.shown_width(self) -> Int { @width.round().to_int_clamped() }

pub fn Sketch.place_of(self, handle: Handle) -> Point { @poses[Int(handle) * steps].at }

// How far a point is from the nearest part of the sketch.
pub fn Sketch.distance_to(self, point: Point) -> F64 {
  var nearest = F64.infinity()
  for i in 1..@poses.size {
    nearest = min(nearest, point.distance_to_line(@poses[i - 1].at, @poses[i].at))
  }

  nearest
}

pub fn length_of(poses: [Pose]) -> F64 {
  var length = 0.0
  for i in 1..poses.size { length += (poses[i].at - poses[i - 1].at).length() }
  length
}

// The shape with a width of 1. Its right half is drawn as a left one, and then turned over.
fn unit_curve(shape: Shape) -> List<Pose> {
  var poses = left_half(shape, shape.left, shape.peak_place)
  poses.push(Pose { at: Point { x: shape.peak_place - 0.5, y: shape.rise }, heading: 0.0 })
  for pose in reverse left_half(shape, shape.right, 1.0 - shape.peak_place) {
    poses.push(Pose { at: pose.at.mirrored(), heading: -pose.heading })
  }

  poses
}

// From the foot up to the peak, which is left out. `across` is how far to the right that is.
fn left_half(shape: Shape, place: Shoulder, across: F64) -> List<Pose> {
  foot = Point { x: -0.5 }
  shoulder = foot + Point { x: across * (1.0 - place.out), y: shape.rise * place.up }
  peak = foot + Point { x: across, y: shape.rise }
  (leg, rafter) = (shoulder - foot, peak - shoulder)

  // The leg takes its share of the turn at the shoulder, as it would on a circle through all three
  // points. But it never bows so much that its foot has to tuck under.
  share = (leg.heading() - rafter.heading()) * leg.length() / (leg.length() + rafter.length())
  bow = min(share, pi / 2.0 - leg.heading())
  (side, top) = (reach(shape.shoulder_roundness), reach(shape.peak_roundness))
  at_foot = Pose { at: foot, heading: leg.heading() + bow * side }
  at_shoulder = Pose { at: shoulder, heading: leg.heading() - bow }
  at_peak = Pose { at: peak, heading: 0.0 }
  curve(at_foot, side, at_shoulder, side) + curve(at_shoulder, side, at_peak, top)
}

// How far a curve keeps to its heading at a handle, as a share of how far a circle would.
fn reach(roundness: Roundness) -> F64 { 0.15 + 0.85 * F64(roundness) / 100.0 }

// A curve from one pose up to another, which is left out. Its control points are within the
// triangle that the two headings make, so it only ever turns to the right.
fn curve(from: Pose, from_reach: F64, to: Pose, to_reach: F64) -> List<Pose> {
  (from_side, to_side) = from.distances_to_corner(to)
  turn = max(from.heading - to.heading, 0.001)
  circular = 4.0 / 3.0 * (turn / 4.0).tan() / (turn / 2.0).tan()
  first = from.at + direction(from.heading) * (from_side * circular * from_reach)
  second = to.at - direction(to.heading) * (to_side * circular * to_reach)
  List.filled_by(steps, step => bezier(from.at, first, second, to.at, F64(step) / F64(steps)))
}

fn bezier(a: Point, b: Point, c: Point, d: Point, t: F64) -> Pose {
  (ab, bc, cd) = (a + (b - a) * t, b + (c - b) * t, c + (d - c) * t)
  (before, after) = (ab + (bc - ab) * t, bc + (cd - bc) * t)
  Pose { at: before + (after - before) * t, heading: (after - before).heading() }
}
