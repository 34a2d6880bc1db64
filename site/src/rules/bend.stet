// One bend of a fitted hoop: an arc of a form that rounds off the corner between two straight
// lines.
import ./geometry { Point, Pose, direction }
import ./plan { Radius, shortest_arc }

// A slighter bend than this isn't worth setting up, and a greater one has its corner too far away.
const least_turn = 0.05
const most_turn = 2.9

// `error` is the sketch's squared distance from the pipe, summed along the part that this stands
// for.
pub data Bend { corner: Point, form: Radius, error: F64 }

// How much of each line an arc takes up, from where it leaves the line to the corner.
pub fn setback(form: Radius, turn: F64) -> F64 { F64(form) * (turn / 2.0).tan() }

// The bend that best follows a part of the sketch, and that joins it smoothly at both ends.
pub fn best_bend(part: [Pose], forms: [Radius]) -> Bend? {
  (from, to) = (try part.first(), try part.last())
  turn = from.heading - to.heading
  if not (least_turn <= turn <= most_turn) { return none }

  // This runs for every pair of stations, so what the forms share is only worked out once.
  (lead_in, lead_out) = from.distances_to_corner(to)
  (leaving, arriving) = (direction(from.heading), direction(to.heading))
  (corner, setback_per_mm) = (from.at + leaving * lead_in, (turn / 2.0).tan())
  forms
    .filter(
      form => F64(form) * turn >= F64(shortest_arc)
        and F64(form) * setback_per_mm <= min(lead_in, lead_out)
    )
    .map(form => {
      arc_start = corner - leaving * (F64(form) * setback_per_mm)
      center = arc_start + Point { x: leaving.y, y: -leaving.x } * F64(form)
      Bend { corner, form, error: error_along(part, corner, leaving, arriving, center, form) }
    })
    .min_by(bend => bend.error)
}

// The bend is an arc about `center`, between lines through `corner` that go in these directions.
fn error_along(
  part: [Pose],
  corner: Point,
  leaving: Point,
  arriving: Point,
  center: Point,
  form: Radius,
) -> F64 {
  var error = 0.0
  for i in 1..part.size - 1 {
    point = part[i].at
    spoke = point - center
    distance = if spoke.dot(leaving) < 0.0 {
      leaving.cross(point - corner)
    } else if spoke.dot(arriving) > 0.0 {
      arriving.cross(point - corner)
    } else {
      spoke.length() - F64(form)
    }

    error += distance * distance * (part[i + 1].at - part[i - 1].at).length() / 2.0
  }

  error
}
