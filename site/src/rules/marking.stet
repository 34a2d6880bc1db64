// From a shape to the marks on its pipe.
import ./bend { Bend, setback }
import ./fitting { choose_bends }
import ./geometry { Point, bisect }
import ./one_bend { OneBend, runs_of_best }
import ./plan { PipeLength, Plan, Radius, Run, mark_pipe }
import ./shape { Shape }
import ./sketch { Sketch }

// How many steps there are from a shape to the gentlest arch.
const easing_steps = 12

// The least and the most that the corners' heights may be multiplied by. A fit that needs more than
// this is so poor that a gentler shape is better.
const least_lift = 0.5
const most_lift = 2.0

pub spec fn are_for(fits: [Plan?], pipe: PipeLength, most_bends: Size) -> Bool {
  every fit in fits {
    if fit is some(plan) { plan.is_for(pipe, most_bends) }
  }
}

// The marks that are fitted for each limit on bends, from 1 up. A limit has none if the forms can't
// make the shape, nor any gentler one. `one_bends` has the best single bend on each form.
pub fn fits_for(
  one_bends: [OneBend],
  shape: Shape,
  pipe: PipeLength,
  forms: [Radius],
  most_bends: Size,
) -> List<Plan?> {
  require most_bends > 0
  claim are_for(result, pipe, most_bends)
  claim if one_bends.is_empty() {
    every fit in result { fit is none }
  }

  var fits = List<Plan?>.filled(most_bends, none)
  fits[0] = mark_pipe(pipe, forms, most_bends, runs_of_best(one_bends) else return fits)

  // A farm with only wide forms gets the nearest hoop that those can make.
  for step in 0..=easing_steps {
    if fits.all(fit => fit is not none) { return fits }
    sketch = Sketch(shape.eased(F64(step) / F64(easing_steps)), pipe)
    choices = choose_bends(sketch, forms, most_bends)
    for i in 1..most_bends {
      if fits[i] is not none { continue }
      fits[i] = plan_near(choices[..i + 1], sketch.width, pipe, forms, most_bends)
    }
  }

  fits
}

// Marks the last of the choices. A lift can leave an arc too short to grip, and then one with fewer
// bends is tried.
fn plan_near(
  choices: [List<Bend>?],
  width: F64,
  pipe: PipeLength,
  forms: [Radius],
  most_bends: Size,
) -> Plan? {
  claim if result is some(plan) { plan.is_for(pipe, most_bends) }

  var allowed: Size = choices.size
  while allowed > 0 {
    bends = try choices[allowed - 1]
    runs = try runs_for(bends, width, pipe)
    if mark_pipe(pipe, forms, most_bends, runs) is some(plan) { return plan }
    allowed = bends.size - 1
  }

  none
}

// A straight or an arc, before its length has been rounded.
data Length { mm: F64, form: Radius? = none }

fn total(lengths: [Length]) -> F64 { lengths.sum(length => length.mm) }

// The bends cut some corners and go round others, so they use a little more or less pipe than the
// sketch does. Raising or lowering their corners makes up for that, and leaves the feet in place.
fn lift_for(bends: [Bend], width: F64, pipe: PipeLength) -> F64 {
  bisect(least_lift, most_lift, lift => total(lengths_for(bends, width, lift)) >= F64(pipe))
}

// Returns none if the fit is so poor that no lift brings it to length.
fn runs_for(bends: [Bend], width: F64, pipe: PipeLength) -> List<Run>? {
  lengths = lengths_for(bends, width, lift_for(bends, width, pipe))
  if not total(lengths).is_near(F64(pipe), 0.001) { return none }

  // It's the marks that are rounded, and not the lengths, so that rounding never piles up.
  var runs = List<Run>(), along = 0.0
  for length in lengths {
    along += length.mm
    runs.push(Run { to: along.round().to_int_clamped(), form: length.form })
  }

  runs
}

// The straights and arcs from foot to foot, with each corner's height multiplied by `lift`.
fn lengths_for(bends: [Bend], width: F64, lift: F64) -> List<Length> {
  corners = [Point { x: -width / 2.0 }]
    + bends.map(bend => Point { ..bend.corner, y: bend.corner.y * lift })
    + [Point { x: width / 2.0 }]
  sides = List.filled_by(corners.size - 1, i => corners[i + 1] - corners[i])

  var lengths = List<Length>(), taken = 0.0
  for i, bend in bends {
    turn = sides[i].heading() - sides[i + 1].heading()
    lengths.push(Length { mm: max(0.0, sides[i].length() - taken - setback(bend.form, turn)) })
    lengths.push(Length { mm: F64(bend.form) * turn, form: bend.form })
    taken = setback(bend.form, turn)
  }

  lengths + [Length { mm: max(0.0, sides[bends.size].length() - taken) }]
}
