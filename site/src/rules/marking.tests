import ./design { BendLimit, Forms }
import ./hoop { Hoop }
import ./one_piece { plan_for }
import ./samples { Dials, farm_design }
import ./shape { Preset, Shoulder }

const usual_forms: List<Radius> = [300, 600, 1000, 1500, 2200]

fn planned(shape: Shape, pipe: PipeLength, forms: [Radius], most_bends: Size) -> Plan {
  plan_for(shape, pipe, forms, most_bends) else panic("there's no plan")
}

test "each preset is followed to within 50 mm, and its span to within 10" (preset: Preset) {
  sketch = Sketch(preset.shape(), 7500)
  hoop = Hoop(planned(preset.shape(), 7500, usual_forms, 5))
  expect sketch.poses.all(pose => hoop.distance_to(pose.at) < 50.0)
  expect hoop.span.is_near(sketch.span, 10.0)
}

// Two arcs that meet in the middle of an odd length can't be equal, so a mark may be 1 mm out.
test "a symmetric hoop has the same marks from either end" (dials: Dials, pipe: PipeLength) {
  plan = planned(dials.shape().mirrored(), pipe, usual_forms, 7)
  for i, piece in plan.pieces {
    twin = plan.pieces[plan.pieces.size - 1 - i]
    expect piece.form == twin.form and (piece.from + twin.to - pipe).abs() <= 1
  }
}

test "a symmetric preset has exactly the same pieces from either end" (preset: Preset) {
  plan = planned(preset.shape().mirrored(), 8000, usual_forms, 7)
  pieces = plan.pieces.map(piece => (piece.length(), piece.form))
  expect pieces == pieces.reversed()
}

test "a poor fit, which no lift brings to length, still has the same pieces from either end" {
  dials = Dials { rise: 0, peak: none, left: (252, 0), right: none, roundness: (0, 0) }
  lengths = planned(dials.shape(), 2000, usual_forms, 7).pieces.map(piece => piece.length())
  expect lengths == lengths.reversed()
}

test "the runs end at the end of the pipe, with none to be cut short" (
  dials: Dials,
  pipe: PipeLength,
  forms: List<Radius>,
) {
  sketch = Sketch(dials.shape(), pipe)
  bends = choose_bends(sketch, forms, 7)[6] else return
  runs = runs_for(bends, sketch.span, pipe, each(usual_lifts, flattening_lifts)) else return
  expect runs.last()?.to == pipe
}

test "every plan is an arch that stands on the deck" (
  dials: Dials,
  pipe: PipeLength,
  forms: List<Radius>,
) {
  hoop = Hoop(plan_for(dials.shape(), pipe, forms, 5) else return)
  expect hoop.points().all(point => point.y > -0.001)
  expect hoop.stretches.sum(stretch => stretch.turn()).to_degrees() < 182.0
}

test "a form that's nearly as wide as the span doesn't curl the feet under" {
  dials = Dials { rise: 188, peak: none, left: (0, 99), right: none, roundness: (0, 0) }
  hoop = Hoop(planned(dials.shape(), 2000, [455], 5))
  expect hoop.stretches.sum(stretch => stretch.turn()).to_degrees() <= 180.0
}

test "a shape that's too tight for the forms is eased until they can make it" {
  plan = planned(Preset.gable.shape(), 7500, [4000], 5)
  expect plan.bend_count() >= 1 and Hoop(plan).span > Sketch(Preset.gable.shape(), 7500).span
}

test "there's no plan without a form that can make even a shallow arch" {
  expect plan_for(Preset.round.shape(), 7500, [], 5) is none
  expect plan_for(Preset.round.shape(), 6000, [12_000], 5) is none
}

test "any form that's under half the pipe's length gives a plan" (
  dials: Dials,
  pipe: PipeLength,
  form: Radius,
  others: Forms,
  most_bends: BendLimit,
) {
  if 2 * form >= pipe { return }
  expect plan_for(dials.shape(), pipe, [form], most_bends) is not none
  expect plan_for(dials.shape(), pipe, others + [form], most_bends) is not none
}

// Every shape is eased as far as this one, so it's where a plan has to be found in the end.
test "the gentlest arch can be made on any form under half the pipe, with any number of bends" {
  gentlest = Preset.round.shape().eased(1.0).mirrored()
  pipe = each(2000, 2001, 3500, 8000, 15_000)
  for form in [150, 151, 160, 200, 300, 600, pipe / 4, pipe / 3, (pipe - 1) / 2] {
    for most_bends in 1..=9 {
      expect plan_for(gentlest, pipe, [form], most_bends) is not none
    }
  }
}

test "one bend on a tight form makes two straight legs, with the feet near the sketch's" {
  plan = planned(Preset.gothic.shape(), 8000, [600], 1)
  expect plan.pieces.map(piece => piece.form) == [none, some(600), none]
  expect Hoop(plan).span.is_near(Sketch(Preset.gothic.shape(), 8000).span, 5.0)
}

test "a fit whose lift would leave arcs of 57 mm gives way to one that the forms can grip" {
  shoulder = Shoulder { out: 0.625, up: 0.66 }
  shape = Shape {
    rise: 0.98,
    left: shoulder,
    right: shoulder,
    shoulder_roundness: 40,
    peak_roundness: 92,
  }

  plan = planned(shape, 6962, [1826, 1908], 5)
  expect plan.pieces.all(piece => piece.form is none or piece.length() >= 80)
}

// One number that depends on every mark and form of 60 farms.
fn checksum_of_marks(most_bends: BendLimit) -> Int {
  var sum = 0
  for seed in 0..60 {
    farm = farm_design(100 * most_bends + seed)
    fit = fits_for(farm.shape, farm.pipe_length, farm.forms, 9)[most_bends - 1]
      else panic("there's no fit")
    for piece in fit.pieces {
      sum = ((sum * 20_011 + piece.to) * 20_011 + (piece.form else 0)) % 1_000_000_007
    }
  }

  sum
}

// A design is saved without its marks, and a grower may have bent half their hoops by them. If this
// fails, `stet eval --since` shows which have changed. one_piece.tests says when a fit is replaced.
test "a saved design with two bends or more is fitted with the same marks" {
  set_time_limit(120s)
  expect List.filled_by(8, i => checksum_of_marks(i + 2))
    == [833133118, 713438838, 625067730, 406332077, 271576184, 966645073, 752186932, 537655043]
}
