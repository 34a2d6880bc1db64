import ./design { BendLimit, Design, Forms }
import ./hoop { Hoop }
import ./plan { PipeLength, Plan }
import ./samples { Dials, design_of_any_kind, planned }
import ./shape { Preset, Shoulder }
import ./sketch { Sketch }

test "each preset is followed to within 50 mm, and its width to within 10" (preset: Preset) {
  sketch = Sketch(preset.shape(), 7500)
  design = Design { shape: preset.shape(), is_mirrored: false, pipe_length: 7500 }
  hoop = Hoop(planned(design) else panic("there's no plan"))
  expect sketch.poses.all(pose => hoop.distance_to(pose.at) < 50.0)
  expect hoop.span.is_near(sketch.width, 10.0)
}

test "every plan is an arch that stands on the deck" (
  dials: Dials,
  pipe: PipeLength,
  forms: List<Radius>,
) {
  hoop = Hoop(plan_for(dials.shape(), pipe, forms, 5) else return)
  expect hoop.points().all(point => point.y > -0.001)
  expect hoop.stretches.sum(stretch => stretch.turn()).to_degrees() < 182.0
}

test "a form that's nearly as wide as the sketch doesn't curl the feet under" {
  dials = Dials { rise: 188, peak: none, left: (0, 99), right: none, roundness: (0, 0) }
  design = Design { shape: dials.shape(), pipe_length: 2000, forms: [455] }
  hoop = Hoop(planned(design) else panic("there's no plan"))
  expect hoop.stretches.sum(stretch => stretch.turn()).to_degrees() <= 180.0
}

test "a shape that's too tight for the forms is eased until they can make it" {
  design = Design { shape: Preset.gable.shape(), pipe_length: 7500, forms: [4000] }
  plan = planned(design) else panic("there's no plan")
  expect plan.bend_count() >= 1 and Hoop(plan).span > Sketch(Preset.gable.shape(), 7500).width
}

test "there's no plan without a form that can make even a shallow arch" {
  expect plan_for(Preset.round.shape(), 7500, [], 5) is none
  expect plan_for(Preset.round.shape(), 6000, [12_000], 5) is none
}

test "any form that's under half the pipe's length gives a plan" (
  dials: Dials,
  pipe: PipeLength,
  form: Radius,
  others: Forms,
  most_bends: BendLimit,
) {
  if 2 * form >= pipe { return }
  expect plan_for(dials.shape(), pipe, [form], most_bends) is not none
  expect plan_for(dials.shape(), pipe, others + [form], most_bends) is not none
}

// Every shape is eased as far as this one, so it's where a plan has to be found in the end.
test "the gentlest arch can be made on any form under half the pipe, with any number of bends" {
  gentlest = Preset.round.shape().eased(1.0).mirrored()
  pipe = each(2000, 2001, 3500, 8000, 15_000)
  for form in [150, 151, 160, 200, 300, 600, pipe / 4, pipe / 3, (pipe - 1) / 2] {
    for most_bends in 1..=9 {
      expect plan_for(gentlest, pipe, [form], most_bends) is not none
    }
  }
}

test "one bend on a tight form makes two straight legs, with the feet near the sketch's" {
  plan = planned(Design { forms: [600], most_bends: 1 }) else panic("there's no plan")
  expect plan.pieces.map(piece => piece.form) == [none, some(600), none]
  expect Hoop(plan).span.is_near(Sketch(Preset.gothic.shape(), 8000).width, 5.0)
}

test "a fit whose lift would leave arcs of 57 mm gives way to one that the forms can grip" {
  shoulder = Shoulder { out: 0.625, up: 0.66 }
  shape = Shape {
    rise: 0.98,
    left: shoulder,
    right: shoulder,
    shoulder_roundness: 40,
    peak_roundness: 92,
  }

  design = Design { shape, pipe_length: 6962, forms: [1826, 1908] }
  plan = planned(design) else panic("there's no plan")
  expect plan.pieces.all(piece => piece.form is none or piece.length() >= 80)
}

// The rest change one setting at a time, as a grower would, and compare the figures that are shown.

fn fits_the_roof(marks: Plan?, design: Design) -> Bool {
  feet = Hoop(marks else return false).span
  (feet.round() - Sketch(design.shape, design.pipe_length).width.round()).abs() <= 50.0
}

fn with_fewer_bends(design: Design) -> List<Plan> {
  List
    .filled_by(design.most_bends - 1, i => Design { ..design, most_bends: i + 1 })
    .filter_map(planned)
}

fn without_the_widest(design: Design) -> List<Plan> {
  List
    .filled_by(design.forms.size, count => Design { ..design, forms: design.forms[..count] })
    .filter_map(planned)
}

test "the feet land at the Width if fewer bends, or removing the widest forms, would put them there" {
  set_time_limit(300s)
  design = design_of_any_kind(each(0..300))
  if fits_the_roof(planned(design), design) { return }
  for other in with_fewer_bends(design) + without_the_widest(design) {
    expect not fits_the_roof(other, design)
  }
}

// Whether a lower Most bends is over 50 mm nearer to the sketch, without giving up the feet for it.
fn fewer_bends_are_nearer(plan: Plan, design: Design) -> Bool {
  sketch = Sketch(design.shape, design.pipe_length)
  with_fewer_bends(design).any(
    lower => Hoop(plan).within_mm_of(sketch) > Hoop(lower).within_mm_of(sketch) + 50
      and (fits_the_roof(lower, design) or not fits_the_roof(plan, design))
  )
}

test "allowing more bends never takes the pipe over 50 mm farther from the sketch, but for the feet" {
  set_time_limit(300s)
  design = design_of_any_kind(each(0..300))
  expect not fewer_bends_are_nearer(planned(design) else return, design)
}

test "the marks are the fitted ones, unless one of those two rules needs others" {
  set_time_limit(300s)
  design = design_of_any_kind(each(0..300))
  fitted = Stage(design.shape, design.pipe_length, design.forms, design.most_bends).last_fit()
  if planned(design) == fitted { return }
  if fitted is some(plan) and fewer_bends_are_nearer(plan, design) { return }
  expect not fits_the_roof(fitted, design)
    and (with_fewer_bends(design) + without_the_widest(design)).any(
      other => fits_the_roof(other, design)
    )
}

// The harm, without the rule: the farm has a form that can make this width, and doesn't get it.
test "a form of up to half the Width always gives a hoop that fits the roof" (
  dials: Dials,
  pipe_length: PipeLength,
  others: Forms,
  most_bends: BendLimit,
  share: u8,
) {
  half = (Sketch(dials.shape(), pipe_length).width / 2.0).to_int_clamped()
  form = half - (half - 150) * Int(share) / 255
  var design = Design {
    shape: dials.shape(),
    is_mirrored: false,
    pipe_length,
    forms: [form],
    most_bends,
  }

  for other in others { design.add_form(other) }
  expect fits_the_roof(planned(design), design)
}
