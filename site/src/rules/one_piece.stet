// The one-piece hoop. It has the marks that were fitted, unless the grower would do clearly better
// with a lower Most bends, or without their widest forms.
import ./hoop { Hoop }
import ./marking { Fits, are_for, fits_by_forms, fits_for, wider_forms_change_no_fit }
import ./plan { PipeLength, Plan, Radius }
import ./shape { Shape }
import ./sketch { Sketch }

// How far, in millimeters, the finished feet may be from the Width.
const feet_tolerance = 50

// How much farther from the sketch the pipe may be than with a lower Most bends.
const stray_tolerance = 50

// Returns none if the forms can't make the shape, nor any gentler one.
pub fn plan_for(shape: Shape, pipe: PipeLength, forms: [Radius], most_bends: Size) -> Plan? {
  claim if result is some(plan) {
    plan.pipe_length == pipe and plan.forms == forms and plan.most_bends == most_bends
  }

  claim if result is some(plan) and shape.is_symmetric() { plan.is_symmetric() }
  claim if forms.is_empty() { result is none }

  (sketch, fits) = (Sketch(shape, pipe), fits_for(shape, pipe, forms, most_bends))
  tighter: List<Fits> = if fewer_forms_may_help(fits, sketch) {
    fits_by_forms(shape, pipe, forms[..forms.size - 1], most_bends)
  } else {
    []
  }

  choose(fits, tighter, sketch)?.among(forms)
}

// What a farm gets with only some of its forms.
pub data Stage { fits: Fits, plan: Plan? }

pub spec fn Stage.is_for(self, pipe: PipeLength, most_bends: Size) -> Bool {
  are_for(@fits, pipe, most_bends) and (if @plan is some(plan) { plan.is_for(pipe, most_bends) })
}

// With just the tightest form, then with the two tightest, and so on. This shares the work that
// `plan_for` would repeat.
pub fn stages_for(
  shape: Shape,
  pipe: PipeLength,
  forms: [Radius],
  most_bends: Size,
) -> List<Stage> {
  claim result.size == forms.size
  claim every stage in result { stage.is_for(pipe, most_bends) }
  claim every i, stage in result {
    if plan_for(shape, pipe, forms[..i + 1], most_bends) returns plan { stage.plan == plan }
  }

  (sketch, all_fits) = (Sketch(shape, pipe), fits_by_forms(shape, pipe, forms, most_bends))
  var stages = List<Stage>()
  for i, fits in all_fits {
    invariant stages.size == i
    invariant every stage in stages { stage.is_for(pipe, most_bends) }
    invariant every j, stage in stages {
      if plan_for(shape, pipe, forms[..j + 1], most_bends) returns plan { stage.plan == plan }
    }

    proof wider_forms_change_no_fit(shape, pipe, forms, most_bends, i)
    tighter = all_fits[..if fewer_forms_may_help(fits, sketch) { i } else { 0 }]
    stages.push(Stage { fits, plan: choose(fits, tighter, sketch)?.among(forms[..i + 1]) })
  }

  stages
}

pub fn misses_width(hoop: Hoop, sketch: Sketch) -> Bool {
  (hoop.feet_apart() - sketch.width()).abs() > feet_tolerance
}

// No fit's legs lean out, so none is narrower than one bend can be, except by the rounding of its
// marks. If one bend is far too wide, there's no need to look.
fn fewer_forms_may_help(fits: Fits, sketch: Sketch) -> Bool {
  one_bend = fits[0] else return false
  Hoop(one_bend).feet_apart() <= sketch.width() + 2 * feet_tolerance
    and not fits.all(fit => fit is some(plan) and not misses_width(Hoop(plan), sketch))
}

// `stray` is the figure in "within N mm of your sketch".
data Rated { plan: Plan, misses: Bool, stray: Int }

fn Rated.new(take plan: Plan, sketch: Sketch) -> Rated {
  claim result.plan == plan

  hoop = Hoop(plan)
  Rated { plan, misses: misses_width(hoop, sketch), stray: hoop.within_mm_of(sketch) }
}

// Settles each limit on bends in turn, so that a fit's rivals are what the page really gives for
// the lower ones. `tighter` has the fits without the widest forms.
fn choose(fits: Fits, tighter: [Fits], sketch: Sketch) -> Plan? {
  claim if result is some(plan) { is_among(plan, fits, tighter) }
  claim if result is some(plan) and sketch.is_symmetric { plan.is_symmetric() }

  var rivals = List<Rated>(), chosen: Rated? = none
  for i, fit in fits {
    invariant every rival in rivals { is_among(rival.plan, fits, tighter) }
    invariant if chosen is some(it) { is_among(it.plan, fits, tighter) }

    chosen = fit.map(plan => Rated(plan, sketch))
    if chosen?.misses else true {
      others = tighter.filter_map(it => it[i]).map(plan => Rated(plan, sketch))
      rivals += others.filter(other => not other.misses)
    }

    if rivals.min_by(it => (it.misses, it.stray)) is some(rival) and rival.outdoes(chosen) {
      chosen = rival
    }

    if chosen is some(settled) { rivals.push(settled) }
  }

  plan = try chosen?.plan
  if sketch.is_symmetric and not plan.is_symmetric() { panic("one side is the other turned over") }
  plan
}

spec fn is_among(plan: Plan, fits: Fits, tighter: [Fits]) -> Bool {
  fits.has(plan) or any others in tighter { others.has(plan) }
}

// The feet come before nearness to the sketch.
fn Rated.outdoes(self, fitted: Rated?) -> Bool {
  fit = fitted else return not @misses
  if @misses != fit.misses { fit.misses } else { @stray + stray_tolerance < fit.stray }
}
