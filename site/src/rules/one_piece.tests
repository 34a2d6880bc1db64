// These change one setting at a time, as a grower would, and compare the figures that are shown.
import ./design { BendLimit, Design, Forms }
import ./hoop { Hoop }
import ./plan { PipeLength, Plan }
import ./samples { Dials, design_of_any_kind }
import ./sketch { Sketch }

fn planned(design: Design) -> Plan? {
  plan_for(design.shape, design.pipe_length, design.forms, design.most_bends)
}

fn fits_the_roof(marks: Plan?, design: Design) -> Bool {
  feet = Hoop(marks else return false).span
  (feet.round() - Sketch(design.shape, design.pipe_length).span.round()).abs() <= 50.0
}

fn with_fewer_bends(design: Design) -> List<Plan> {
  List
    .filled_by(design.most_bends - 1, i => Design { ..design, most_bends: i + 1 })
    .filter_map(planned)
}

fn without_the_widest(design: Design) -> List<Plan> {
  List
    .filled_by(design.forms.size, count => Design { ..design, forms: design.forms[..count] })
    .filter_map(planned)
}

test "the feet land at the Width if fewer bends, or removing the widest forms, would put them there" {
  set_time_limit(300s)
  design = design_of_any_kind(each(0..300))
  if fits_the_roof(planned(design), design) { return }
  for other in with_fewer_bends(design) + without_the_widest(design) {
    expect not fits_the_roof(other, design)
  }
}

// Whether a lower Most bends is over 50 mm nearer to the sketch, without giving up the feet for it.
fn fewer_bends_are_nearer(plan: Plan, design: Design) -> Bool {
  sketch = Sketch(design.shape, design.pipe_length)
  with_fewer_bends(design).any(
    lower => Hoop(plan).within_mm_of(sketch) > Hoop(lower).within_mm_of(sketch) + 50
      and (fits_the_roof(lower, design) or not fits_the_roof(plan, design))
  )
}

test "allowing more bends never takes the pipe over 50 mm farther from the sketch, but for the feet" {
  set_time_limit(300s)
  design = design_of_any_kind(each(0..300))
  expect not fewer_bends_are_nearer(planned(design) else return, design)
}

test "the marks are the fitted ones, unless one of those two rules needs others" {
  set_time_limit(300s)
  design = design_of_any_kind(each(0..300))
  fitted = fits_for(
    design.shape, design.pipe_length, design.forms, design.most_bends,
  )[design.most_bends - 1]
  if planned(design) == fitted { return }
  if fitted is some(plan) and fewer_bends_are_nearer(plan, design) { return }
  expect not fits_the_roof(fitted, design)
    and (with_fewer_bends(design) + without_the_widest(design)).any(
      other => fits_the_roof(other, design)
    )
}

// The harm, without the rule: the farm has a form that can make this width, and doesn't get it.
test "a form of up to half the Width always gives a hoop that fits the roof" (
  dials: Dials,
  pipe_length: PipeLength,
  others: Forms,
  most_bends: BendLimit,
  share: u8,
) {
  half = (Sketch(dials.shape(), pipe_length).span / 2.0).to_int_clamped()
  form = half - (half - 150) * Int(share) / 255
  var design = Design {
    shape: dials.shape(),
    is_mirrored: false,
    pipe_length,
    forms: [form],
    most_bends,
  }

  for other in others { design.add_form(other) }
  expect fits_the_roof(planned(design), design)
}
