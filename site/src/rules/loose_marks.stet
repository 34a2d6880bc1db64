// Bends and joints while they're being moved about, before anything has checked them.
import ./plan { Piece, Plan, Radius, Run, mark_pipe }
import ./sections { Stock, shortest_section }

// How far apart, in millimeters, the places are that a joint is first tried at.
const stop_spacing = 250

// It's harder to shorten a section than to lengthen a straight.
const section_weight = 10.0

// A joint that's meant for one of the straights, which are counted from the left leg.
pub data Joint { straight: Size, at: F64 }

// `marks` has the pipe's start, both ends of each bend, and the pipe's end. So straight i is from
// mark 2i to mark 2i + 1, and may have no length.
pub data LooseMarks { forms: List<Radius>, marks: List<Int>, joints: List<Joint> }

// The bends among these pieces, with joints wherever the marks would have to move least to make
// room for them. `like` gives the pipe, the farm's forms and the most bends.
pub fn LooseMarks.new(pieces: [Piece], like: Plan, stock: Stock) -> LooseMarks {
  bends = shortened(pieces.filter(piece => piece.form is not none), like, stock)
  marks = [0] + bends.flat_map(bend => [bend.from, bend.to]) + [like.pipe_length]
  LooseMarks {
    forms: bends.filter_map(bend => bend.form),
    marks,
    joints: rough_joints(marks, stock),
  }
}

// Returns none if an arc has become too short to grip.
pub fn LooseMarks.plan(self, like: Plan) -> Plan? {
  claim if result is some(plan) { plan.is_like(like) }

  var runs = List<Run>()
  for i, form in @forms {
    runs += [Run { to: @marks[2 * i + 1] }, Run { to: @marks[2 * i + 2], form }]
  }

  mark_pipe(like.pipe_length, like.forms, like.most_bends, runs)
}

// A bend that's too long for a section is made in parts, if there are bends to spare. Otherwise it
// makes the same turn on a tighter form, if there is one.
fn shortened(bends: [Piece], like: Plan, stock: Stock) -> List<Piece> {
  room = stock.bought_length - 2 * stock.half_sleeve()
  if bends.sum(bend => bend.length().ceil_div(room)) <= like.most_bends {
    bends.flat_map(bend => in_parts(bend, bend.length().ceil_div(room)))
  } else {
    bends.map(bend => tightened(bend, like.forms, room))
  }
}

fn in_parts(bend: Piece, count: Size) -> List<Piece> {
  ends = List.filled_by(count + 1, i => bend.from + bend.length() * i / count)
  List.filled_by(count, i => Piece { ..bend, from: ends[i], to: ends[i + 1] })
}

fn tightened(bend: Piece, forms: [Radius], room: Int) -> Piece {
  radius = bend.form else panic("it's a bend")
  form =
    forms.last_where(it => it <= radius and bend.length() * it <= room * radius) else return bend
  saved = bend.length() - bend.length() * form / radius
  Piece { from: bend.from + saved / 2, to: bend.to - saved / 2, form }
}

// A place that a joint might go, and how much straight pipe it lacks there.
data Stop { joint: Joint, lack: F64 }

fn Stop.new(straight: Size, at: Int, lack: Int = 0) -> Stop {
  Stop { joint: Joint { straight, at: F64(at) }, lack: F64(lack) }
}

// The cheapest path from foot to foot. Each step costs a little, and the squares of what it lacks
// and of how far its section is from a length that's allowed.
fn rough_joints(marks: [Int], stock: Stock) -> List<Joint> {
  stops = stops_along(marks, stock)
  var costs: List<F64> = [0.0], earlier: List<Size> = [0]
  for to in 1..stops.size {
    totals = List.filled_by(to, from => {
      length = stops[to].joint.at - stops[from].joint.at
      miss = length - length.clamp(F64(shortest_section), F64(stock.bought_length))
      costs[from] + 1.0 + stops[to].lack * stops[to].lack + section_weight * miss * miss
    })

    best = List.filled_by(to, i => i).min_by(i => totals[i]) else panic("the left foot is a stop")
    costs.push(totals[best])
    earlier.push(best)
  }

  var joints = List<Joint>(), at = earlier[stops.size - 1]
  while at > 0 {
    joints.insert(0, stops[at].joint)
    at = earlier[at]
  }

  joints
}

// The feet come first and last.
fn stops_along(marks: [Int], stock: Stock) -> List<Stop> {
  (pipe, last) = (marks[marks.size - 1], marks.size / 2 - 1)
  var stops: List<Stop> = [Stop(0, 0)]
  for straight in 0..=last {
    low = max(marks[2 * straight] + stock.half_sleeve(), shortest_section)
    high = min(marks[2 * straight + 1] - stock.half_sleeve(), pipe - shortest_section)
    for at in low..high by stop_spacing { stops.push(Stop(straight, at)) }
    lack = max(0, low - high)
    stops.push(Stop(straight, high + lack / 2, lack: lack))
  }

  stops + [Stop(last, pipe)]
}
