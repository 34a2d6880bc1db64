// The hoop that comes off the forms. It's traced from a plan's marks alone, so the racks and the
// cover are worked out for the pipe that the grower will really bend, and not for their sketch.
import ./geometry { Point, Pose, bisect, direction }
import ./outline { Outline, Spot, per_mm, spot_at_mm }
import ./plan { Piece, Plan }
import ./sketch { Sketch }

// A piece of the pipe, and where it starts once the hoop is standing.
pub data Stretch { piece: Piece, start: Pose }

pub fn Stretch.pose_after(self, distance: F64) -> Pose {
  @start.advance(distance, @piece.form.map(radius => F64(radius)))
}

pub fn Stretch.middle(self) -> Pose { @pose_after(F64(@piece.length()) / 2.0) }
pub fn Stretch.end(self) -> Pose { @pose_after(F64(@piece.length())) }

// How far the pipe turns, in radians.
pub fn Stretch.turn(self) -> F64 { @start.heading - @end().heading }

// What a tape reads when it's held straight from one of the piece's marks to the other.
pub fn Stretch.chord(self) -> F64 { (@end().at - @start.at).length() }

// A hoop stands with both feet on the deck, and `span` is between them. x = 0 is about midway, but
// the left foot is at a whole millimeter, so that measuring from it moves no rack by a fraction.
pub type Hoop {
  pub readonly stretches: List<Stretch>,
  pub readonly left_foot: Int,
  pub readonly span: F64,
  length: F64,
}

pub fn Hoop.new(plan: Plan) -> Hoop {
  claim result.stretches.map(stretch => stretch.piece) == plan.pieces

  stand_up(plan.pieces)
}

// The pipe when it has been bent as far as this mark, and is still straight beyond it.
pub fn partly_bent(plan: Plan, mark: Int) -> Hoop {
  var pieces = List<Piece>()
  for piece in plan.pieces {
    split = mark.clamp(piece.from, piece.to)
    if split > piece.from { pieces.push(Piece { ..piece, to: split }) }
    if split < piece.to { pieces.push(Piece { from: split, to: piece.to }) }
  }

  stand_up(pieces)
}

fn stand_up(pieces: [Piece]) -> Hoop {
  // The pipe is traced once to see where its far end lands, and again turned so that that is level.
  lying = trace(pieces, Pose { at: Point {}, heading: 0.0 })
  last = lying.last() else panic("a plan always has a piece")
  reach = last.end().at
  left_foot = -(reach.length() / 2.0).round().to_int_clamped()
  start = Pose { at: Point { x: F64(left_foot) }, heading: -reach.heading() }
  Hoop {
    stretches: trace(pieces, start),
    left_foot,
    span: reach.length(),
    length: F64(last.piece.to),
  }
}

fn trace(pieces: [Piece], start: Pose) -> List<Stretch> {
  var stretches = List<Stretch>(), pose = start
  for piece in pieces {
    stretch = Stretch { piece, start: pose }
    pose = stretch.end()
    stretches.push(stretch)
  }

  stretches
}

// Where the pipe is at this distance from its left end.
pub fn Hoop.pose_at(self, distance: F64) -> Pose {
  stretch = @stretches.last_where(it => F64(it.piece.from) <= distance) else @stretches[0]
  stretch.pose_after(distance - F64(stretch.piece.from))
}

// How far along the pipe its highest point is.
fn Hoop.crest(self) -> F64 {
  bisect(0.0, @length, along => @pose_at(along).heading <= 0.0)
}

// How much of the pipe is within this many radians of level.
pub fn Hoop.length_flatter_than(self, slope: F64) -> F64 {
  bisect(0.0, @length, along => @pose_at(along).heading < -slope)
    - bisect(0.0, @length, along => @pose_at(along).heading <= slope)
}

pub fn Hoop.peak(self) -> Point { @pose_at(@crest()).at }

// How far along the pipe it rises past `height`, and how far along it comes down past it again.
pub fn Hoop.part_above(self, height: F64) -> (F64, F64)? {
  if height >= @peak().y { return none }
  crest = @crest()
  rises = bisect(0.0, crest, along => @pose_at(along).at.y >= height)
  falls = bisect(crest, @length, along => @pose_at(along).at.y <= height)
  (rises, falls)
}

// How far inside an arc, in millimeters, a chord may stray. Rounding an edge adds a little to this.
const chord_sag = 0.2

// Points along the pipe, from foot to foot, that are close enough together to stand for it.
pub fn Hoop.points(self) -> List<Point> {
  var points: List<Point> = [@stretches[0].start.at]
  for stretch in @stretches {
    length = F64(stretch.piece.length())
    longest = stretch.piece.form.map(radius => (8.0 * F64(radius) * chord_sag).sqrt()) else length
    count = (length / longest).ceil().to_int_clamped(1, 1000)
    for step in 1..=count {
      points.push(stretch.pose_after(length * F64(step) / F64(count)).at)
    }
  }

  points
}

// A chord lies inside its arc, so whatever clears the outline clears the pipe's middle too.
pub fn Hoop.outline(self) -> Outline {
  claim result.spots[0].x == @left_foot * 1000 and result.spots[0].y == 0

  rest =
    @points()[1..].map(point => Spot { x: in_micrometers(point.x), y: in_micrometers(point.y) })
  Outline([spot_at_mm(@left_foot, 0)] + rest)
}

fn in_micrometers(mm: F64) -> Int {
  (mm * F64(per_mm)).round().to_int() else panic("a point of the hoop isn't a number")
}

// The farthest that any part of the pipe is from the sketch, or any part of the sketch from the
// pipe. Neither has a dent, so that's never in the middle of a straight.
pub fn Hoop.stray_from(self, sketch: Sketch) -> F64 {
  // Both run from foot to foot, so what was near the last point is likely to be near the next. If
  // that's nearer than the farthest so far, there's no need to look at the rest.
  var farthest = 0.0, near = 0
  for point in @points() {
    while near + 2 < sketch.poses.size and sketch.poses[near + 1].is_behind(point) { near += 1 }
    if point.distance_to_line(sketch.poses[near].at, sketch.poses[near + 1].at) <= farthest {
      continue
    }

    farthest = max(farthest, sketch.distance_to(point))
  }

  near = 0
  for pose in sketch.poses {
    while near + 1 < @stretches.size and @stretches[near + 1].start.is_behind(pose.at) { near += 1 }
    if @stretches[near].distance_to(pose.at) <= farthest { continue }
    farthest = max(farthest, @distance_to(pose.at))
  }

  farthest
}

// The figure in "within N mm of your sketch".
pub fn Hoop.within_mm_of(self, sketch: Sketch) -> Int {
  @stray_from(sketch).ceil().to_int_clamped()
}

// How far apart the finished feet are, as the sheet gives it.
pub fn Hoop.feet_apart(self) -> Int { @span.round().to_int_clamped() }

// How far a point is from the nearest part of the pipe's middle.
pub fn Hoop.distance_to(self, point: Point) -> F64 {
  @stretches.map(stretch => stretch.distance_to(point)).min()
    else panic("a hoop always has a piece")
}

fn Stretch.distance_to(self, point: Point) -> F64 {
  along = if @piece.form is some(radius) {
    // This goes by the angle from the arc's middle, since the arc may be more than half a circle.
    middle = @middle()
    center = middle.inward(F64(radius))
    (spoke, ray) = (middle.at - center, point - center)
    F64(@piece.length()) / 2.0 + ray.cross(spoke).atan2(ray.dot(spoke)) * F64(radius)
  } else {
    (point - @start.at).dot(direction(@start.heading))
  }

  (point - @pose_after(along.clamp(0.0, F64(@piece.length()))).at).length()
}
