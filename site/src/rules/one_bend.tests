import ./design { Design, Forms }
import ./pulling { with_width }
import ./samples { Dials, farm_design }
import ./shape { Preset }
import ./shelter { work_out }

// The distance between the feet, by a formula that shares nothing with the tracing.
fn feet_by_formula(pipe: PipeLength, form: Radius, from: F64, to: F64) -> F64 {
  (left, right, half) = (from, F64(pipe) - to, (to - from) / F64(form) / 2.0)
  (2.0 * F64(form) * half.sin() + (left + right) * half.cos()).hypot((left - right) * half.sin())
}

// A form brings the feet in farthest with a half turn in the middle, or with all of the pipe.
fn can_reach_by_formula(pipe: PipeLength, form: Radius, width: F64) -> Bool {
  leg = max(0.0, (F64(pipe) - pi * F64(form)) / 2.0)
  feet_by_formula(pipe, form, leg, F64(pipe) - leg) <= width + 0.5
}

// Tries every pair of marks that puts a bend of up to a half turn in the middle of the pipe.
fn least_miss(pipe: PipeLength, form: Radius, width: F64) -> F64 {
  var least = F64.infinity()
  for leg in 0..=(pipe - 80) / 2 {
    if F64(pipe - 2 * leg) > pi * F64(form) { continue }
    least = min(least, (feet_by_formula(pipe, form, F64(leg), F64(pipe - leg)) - width).abs())
  }

  least
}

fn figure_for(design: Design) -> F64 {
  shelter = work_out(design) else panic("there's no plan")
  shelter.hoop.stray_from(Sketch(design.shape, design.pipe_length)).ceil()
}

fn expect_the_best_bend(design: Design) {
  (pipe, width) = (design.pipe_length, Sketch(design.shape, design.pipe_length).width)
  shelter = work_out(design) else {
    expect design.forms.is_empty()
    return
  }

  [bend] = shelter.plan.pieces.filter(piece => piece.form is not none)
    else panic("there isn't just one bend")
  (form, from, to) = (bend.form else panic("it's straight"), F64(bend.from), F64(bend.to))
  expect to - from <= pi * F64(form)

  // Neither leg leans out over the roof's edge, apart from the rounding of the marks and the foot.
  expect shelter.hoop.points().all(point => point.x.abs() <= shelter.hoop.span / 2.0 + 2.0)

  feet = feet_by_formula(pipe, form, from, to)
  miss = (feet - width).abs()
  if design.shape.is_symmetric() {
    expect bend.from + bend.to == pipe and miss <= least_miss(pipe, form, width) + 1e-6
  }

  able = design.forms.filter(it => can_reach_by_formula(pipe, it, width))
  if able.is_empty() {
    expect design.forms.all(it => miss <= least_miss(pipe, it, width) + 1e-6)
    return
  }

  // A lopsided hoop's feet are out by no more than a millimeter of bend would move them.
  if not design.shape.is_symmetric() {
    expect miss <= feet_by_formula(pipe, form, from + 0.5, to - 0.5) - feet + 0.5
  }

  expect able.has(form)
  figure = figure_for(design)
  for other in able {
    expect (figure, -form) <= (figure_for(Design { ..design, forms: [other] }), -other)
  }
}

test "one bend lands the feet as near as it can, on the form that best follows the sketch" (
  dials: Dials,
  is_mirrored: Bool,
  pipe_length: PipeLength,
  forms: Forms,
) {
  shape = if is_mirrored { dials.shape().mirrored() } else { dials.shape() }
  expect_the_best_bend(Design { shape, is_mirrored, pipe_length, forms, most_bends: 1 })
}

test "each of 200 farms gets the one bend that lands its feet nearest, on the best form" {
  set_time_limit(120s)
  expect_the_best_bend(Design { ..farm_design(each(0..200)), most_bends: 1 })
}

test "an odd pipe's bend stays in the middle, though that's nearly 2 mm short of its half turn" {
  dials = Dials { rise: 171, peak: none, left: (225, 251), right: (147, 251), roundness: (0, 97) }
  design = Design {
    shape: dials.shape().mirrored(),
    pipe_length: 2821,
    forms: [600],
    most_bends: 1,
  }

  expect_the_best_bend(design)
  expect work_out(design)?.plan.pieces.map(piece => piece.length()) == some([469, 1883, 469])
}

fn forms_used(design: Design) -> List<Radius>? {
  work_out(design)?.plan.pieces.filter_map(piece => piece.form)
}

test "of two forms that give the same figure, the wider is used, though it's a hair farther" {
  design = Design { most_bends: 1 }
  expect figure_for(Design { ..design, forms: [1901] })
    == figure_for(Design { ..design, forms: [1903] })
  expect forms_used(Design { ..design, forms: [1901, 1903] }) == some([1903])
}

test "a form whose half turn is just the sketch's width can reach it" {
  for (width, form) in [(4400.0, 2200), (4399.0, 300)] {
    shape = with_width(Preset.high_wall.shape(), 8000, width)
    expect forms_used(Design { shape, forms: [300, 2200], most_bends: 1 }) == some([form])
  }
}

test "a lopsided sketch has its bend where the pipe is nearest to it" {
  (sketch, form) = (Sketch(Preset.windward.shape(), 8000), each(600, 1500, 2200))
  design = Design {
    shape: Preset.windward.shape(),
    is_mirrored: false,
    forms: [form],
    most_bends: 1,
  }

  figure = figure_for(design)
  for from in 0..4000 by 50 {
    ends = List.filled_by(min(8000 - from, form * 314 / 100), i => from + i)
    to = ends.first_where(end => feet_by_formula(8000, form, F64(from), F64(end)) <= sketch.width)
      else continue
    rival = Arc { form, from, to }.hoop(8000)
    leans_out = rival.pose_at(8000.0).heading < -pi / 2.0
    expect leans_out or figure <= rival.stray_from(sketch) + 2.0
  }
}
