// Slides a plan's marks until there's room for joints, with the feet at a given span and the pipe
// as near to the sketch as that allows.
//
// Moving a mark swings all the pipe beyond it about that mark. Over a short way, that moves each
// point in proportion, so each round is a problem in least squares. It only proposes.
import math { pi }
import ./geometry { Point, Pose, direction }
import ./hoop { Hoop }
import ./least_squares { Term, Wish, least_cost }
import ./loose_marks { LooseMarks }
import ./plan { Piece, Plan, shortest_arc }
import ./sections { Stock, shortest_section }
import ./sketch { Sketch }
import ./zones { can_join }

// How far, in millimeters, the finished feet may be from the one-piece hoop's.
const most_off_one_piece = 15.0

const rounds = 6

// What a millimeter's miss costs, against one at a point of the sketch.
const limit_weight = 1e7
const feet_weight = 1e3
const move_weight = 0.01

// Every limit has this much to spare at each end, for the rounding of the marks.
const spare = 0.6

// `whole` gives the pipe, the farm's forms and the most bends, and `span` is between the feet.
pub data Aim { whole: Plan, span: F64, sketch: Sketch, stock: Stock }

pub fn Aim.is_met_by(self, plan: Plan) -> Bool {
  can_join(plan.pieces, @stock)
    and (plan.is_symmetric() or not @sketch.is_symmetric)
    and Hoop(plan).span.is_near(@span, most_off_one_piece)
}

// Starts from the bends among these pieces. Returns none if they never come to meet the aim.
pub fn refit(pieces: [Piece], aim: Aim) -> Plan? {
  claim if result is some(plan) { plan.is_like(aim.whole) }

  stations = stations_of(aim.sketch)
  var loose = LooseMarks(pieces, aim.whole, aim.stock), weights = stations.map(_ => 1.0)
  var best: Plan? = none, least = F64.infinity()
  for round in 0..=rounds {
    hoop = Hoop(loose.plan(aim.whole) else break)
    swings = swings_of(loose, hoop)
    var wishes = stations.map(station => to_reach(station, hoop, swings))
    strays = wishes.map(wish => wish.goal.abs())
    worst = strays.max() else panic("a sketch is never empty")
    if worst < least and finished(loose, hoop, aim) is some(plan) { (best, least) = (plan, worst) }
    if round == rounds { break }

    // Once it has roughly settled, the points that stay farthest from the sketch gain weight.
    if round >= 2 { weights = reweighed(weights, strays, worst) }
    for i, weight in weights { wishes[i].weight = weight }
    wishes += [to_span(aim.span, hoop, swings)] + to_hold_still(loose, aim.sketch.is_symmetric)
    limits = room_for_pieces(loose) + room_for_joints(loose, aim.stock) + upright_legs(hoop, swings)
    loose = moved(loose, least_cost(loose.marks.size + loose.joints.size, wishes, limits))
  }

  best
}

// They still average 1.
fn reweighed(weights: [F64], strays: [F64], worst: F64) -> List<F64> {
  raised = List.filled_by(weights.size, i => weights[i] * (strays[i] + 0.1 * worst + 0.01))
  mean = raised.sum() / F64(raised.size)
  raised.map(weight => weight / mean)
}

// On a tight form, the rounding of one mark can put the feet out, and its neighbor may put them
// back.
fn finished(loose: LooseMarks, hoop: Hoop, aim: Aim) -> Plan? {
  claim if result is some(plan) { plan.is_like(aim.whole) }

  if accepted(loose, aim) is some(plan) { return plan }
  if not (most_off_one_piece < (hoop.span - aim.span).abs() < 100.0) { return none }
  last = loose.marks.size - 1
  for index in 1..last {
    for step in [-1, 1] {
      var nudged = copy loose
      nudged.marks[index] += step
      if aim.sketch.is_symmetric { nudged.marks[last - index] -= step }
      if accepted(nudged, aim) is some(plan) { return plan }
    }
  }

  none
}

// A leg may lean out by a tenth of a degree, for the rounding of the marks.
fn accepted(loose: LooseMarks, aim: Aim) -> Plan? {
  plan = try loose.plan(aim.whole)
  if not aim.is_met_by(plan) { return none }
  (left, right) = leans_of(Hoop(plan))
  if max(left, right) <= (0.1).to_radians() { plan } else { none }
}

// A point of the sketch, and how far along the pipe it is.
data Station { pose: Pose, along: F64 }

fn stations_of(sketch: Sketch) -> List<Station> {
  var stations = List<Station>(), along = 0.0
  for i in 1..sketch.poses.size - 1 {
    along += (sketch.poses[i].at - sketch.poses[i - 1].at).length()
    if i % 2 == 0 { stations.push(Station { pose: sketch.poses[i], along }) }
  }

  stations
}

// What moving one mark does. The pipe beyond it turns left about `pivot`, by `rate` for each
// millimeter. To stand on the deck again, the whole hoop then turns back by `share` of that.
data Swing { index: Size, mark: F64, pivot: Point, rate: F64, share: F64 }

fn Swing.term(self, lever: F64) -> Term { Term { index: @index, factor: @rate * lever } }

fn swings_of(loose: LooseMarks, hoop: Hoop) -> List<Swing> {
  List.filled_by(2 * loose.forms.size, i => {
    mark = F64(loose.marks[i + 1])
    pivot = hoop.pose_at(mark).at
    rate = (if i % 2 == 0 { 1.0 } else { -1.0 }) / F64(loose.forms[i / 2])
    Swing {
      index: i + 1,
      mark,
      pivot,
      rate,
      share: 1.0 - (pivot.x - F64(hoop.left_foot)) / hoop.span,
    }
  })
}

// Only a move across the sketch counts, and not one along it.
fn to_reach(station: Station, hoop: Hoop, swings: [Swing]) -> Wish {
  (point, along) = (hoop.pose_at(station.along).at, direction(station.pose.heading))
  from_foot = along.dot(point - Point { x: F64(hoop.left_foot) })
  terms = swings.map(swing => {
    from_pivot = if swing.mark < station.along { along.dot(point - swing.pivot) } else { 0.0 }
    swing.term(from_pivot - swing.share * from_foot)
  })

  Wish { terms, goal: along.cross(station.pose.at - point), weight: 1.0 }
}

// A swing moves the far foot by its pivot's height.
fn to_span(span: F64, hoop: Hoop, swings: [Swing]) -> Wish {
  Wish {
    terms: swings.map(swing => swing.term(swing.pivot.y)),
    goal: span - hoop.span,
    weight: feet_weight,
  }
}

// The unknowns are how far each mark moves, and then each joint.
fn places_of(loose: LooseMarks) -> List<F64> {
  loose.marks.map(mark => F64(mark)) + loose.joints.map(joint => joint.at)
}

fn moved(loose: LooseMarks, moves: [F64]) -> LooseMarks {
  var after = copy loose
  for i, mark in loose.marks {
    after.marks[i] = mark + moves[i].round().to_int_clamped(-15_000, 15_000)
  }

  for i in 0..loose.joints.size { after.joints[i].at += moves[loose.marks.size + i] }
  after
}

// Nothing moves for no reason, the pipe's ends don't move at all, and a symmetric hoop stays so.
// These give way if the joints can't fit, and then the marks don't meet the aim.
fn to_hold_still(loose: LooseMarks, is_symmetric: Bool) -> List<Wish> {
  last = loose.marks.size - 1
  var wishes = List.filled_by(loose.marks.size + loose.joints.size, index => Wish {
    terms: [Term { index, factor: 1.0 }],
    goal: 0.0,
    weight: if index == 0 or index == last { limit_weight } else { move_weight },
  })

  if is_symmetric {
    wishes += List.filled_by(loose.marks.size / 2, index => Wish {
      terms: [Term { index, factor: 1.0 }, Term { index: last - index, factor: 1.0 }],
      goal: F64(loose.marks[last] - loose.marks[index] - loose.marks[last - index]),
      weight: limit_weight,
    })
  }

  wishes
}

// The place `to` is at least this far beyond the place `from`.
fn apart(places: [F64], from: Size, to: Size, least: F64) -> Wish {
  Wish {
    terms: [Term { index: to, factor: 1.0 }, Term { index: from, factor: -1.0 }],
    goal: least - (places[to] - places[from]),
    weight: limit_weight,
  }
}

fn room_for_pieces(loose: LooseMarks) -> List<Wish> {
  places = places_of(loose)
  List.filled_by(
    loose.marks.size - 1,
    i => apart(places, i, i + 1, if i % 2 == 0 { 0.0 } else { F64(shortest_arc) + 2.0 * spare }),
  )
}

fn room_for_joints(loose: LooseMarks, stock: Stock) -> List<Wish> {
  (places, half) = (places_of(loose), F64(stock.half_sleeve()) + spare)
  var limits = List<Wish>()
  for i, joint in loose.joints {
    (index, start) = (loose.marks.size + i, 2 * joint.straight)
    limits += [apart(places, start, index, half), apart(places, index, start + 1, half)]
  }

  ends = [0] + List.filled_by(loose.joints.size, i => loose.marks.size + i) + [loose.marks.size - 1]
  for i in 1..ends.size {
    limits.push(apart(places, ends[i - 1], ends[i], F64(shortest_section) + 2.0 * spare))
    limits.push(apart(places, ends[i], ends[i - 1], 2.0 * spare - F64(stock.bought_length)))
  }

  limits
}

// How far each leg leans out past its foot, in radians.
fn leans_of(hoop: Hoop) -> (F64, F64) {
  (first, last) = (hoop.stretches[0], hoop.stretches[hoop.stretches.size - 1])
  (first.start.heading - pi / 2.0, -last.end().heading - pi / 2.0)
}

// A lean is measured over a meter of the leg.
fn upright_legs(hoop: Hoop, swings: [Swing]) -> List<Wish> {
  (left, right) = leans_of(hoop)
  on_left = swings.map(swing => swing.term(1000.0 * swing.share))
  on_right = swings.map(swing => swing.term(1000.0 * (1.0 - swing.share)))
  [
    Wish { terms: on_left, goal: 1000.0 * left, weight: feet_weight },
    Wish { terms: on_right, goal: 1000.0 * right, weight: feet_weight },
  ]
}
