import math { pi }
import ./design { Design, Forms }
import ./plan { PipeLength, Radius }
import ./samples { Dials, farm_design }
import ./shelter { work_out }
import ./sketch { Sketch }

// The distance between the feet, by a formula that shares nothing with the tracing.
fn feet_by_formula(pipe: PipeLength, form: Radius, from: F64, to: F64) -> F64 {
  (left, right, half) = (from, F64(pipe) - to, (to - from) / F64(form) / 2.0)
  (2.0 * F64(form) * half.sin() + (left + right) * half.cos()).hypot((left - right) * half.sin())
}

// A form brings the feet in farthest with a half turn in the middle, or with all of the pipe.
fn can_reach_by_formula(pipe: PipeLength, form: Radius, width: F64) -> Bool {
  leg = max(0.0, (F64(pipe) - pi * F64(form)) / 2.0)
  feet_by_formula(pipe, form, leg, F64(pipe) - leg) <= width + 0.5
}

// Tries every pair of marks that puts a bend of up to a half turn in the middle of the pipe.
fn least_miss(pipe: PipeLength, form: Radius, width: F64) -> F64 {
  var least = F64.infinity()
  for leg in 0..=(pipe - 80) / 2 {
    if F64(pipe - 2 * leg) > pi * F64(form) { continue }
    least = min(least, (feet_by_formula(pipe, form, F64(leg), F64(pipe - leg)) - width).abs())
  }

  least
}

fn figure_for(design: Design) -> F64 {
  shelter = work_out(design) else panic("there's no plan")
  shelter.stray_from(Sketch(design.shape, design.pipe_length)).ceil()
}

fn expect_the_best_bend(design: Design) {
  (pipe, width) = (design.pipe_length, Sketch(design.shape, design.pipe_length).span)
  shelter = work_out(design) else {
    expect design.forms.is_empty()
    return
  }

  [bend] = shelter.plan.pieces.filter(piece => piece.form is not none)
    else panic("there isn't just one bend")
  (form, from, to) = (bend.form else panic("it's straight"), F64(bend.from), F64(bend.to))
  expect to - from <= pi * F64(form)

  feet = feet_by_formula(pipe, form, from, to)
  miss = (feet - width).abs()
  if design.shape.is_symmetric() {
    expect bend.from + bend.to == pipe and miss <= least_miss(pipe, form, width) + 1e-6
  }

  able = design.forms.filter(it => can_reach_by_formula(pipe, it, width))
  if able.is_empty() {
    expect design.forms.all(it => miss <= least_miss(pipe, it, width) + 1e-6)
    return
  }

  // The feet are out by no more than a millimeter of bend would move them.
  expect able.has(form) and miss <= feet_by_formula(pipe, form, from + 0.5, to - 0.5) - feet + 0.5
  figure = figure_for(design)
  for other in able {
    expect (figure, -form) <= (figure_for(Design { ..design, forms: [other] }), -other)
  }
}

test "one bend lands the feet as near as it can, on the form that best follows the sketch" (
  dials: Dials,
  is_mirrored: Bool,
  pipe_length: PipeLength,
  forms: Forms,
) {
  shape = if is_mirrored { dials.shape().mirrored() } else { dials.shape() }
  expect_the_best_bend(Design { shape, is_mirrored, pipe_length, forms, most_bends: 1 })
}

test "so it does for each of many farms" {
  set_time_limit(120s)
  expect_the_best_bend(Design { ..farm_design(each(0..200)), most_bends: 1 })
}
