// The one-piece hoop. It has the marks that were fitted, unless the grower would do clearly better
// with a lower Most bends, or without their widest forms.
import ./hoop { Hoop }
import ./plan { PipeLength, Plan, Radius }
import ./shape { Shape }
import ./sketch { Sketch }
import ./stages { Stage, stages_for, wider_forms_change_no_stage }

// How far, in millimeters, the finished feet may be from the Width.
const most_off_width = 50

// How much farther from the sketch the pipe may be than with a lower Most bends.
const stray_tolerance = 50

// Returns none if the forms can't make the shape, nor any gentler one.
pub fn plan_for(shape: Shape, pipe: PipeLength, forms: [Radius], most_bends: Size) -> Plan? {
  claim if result is some(plan) {
    plan.pipe_length == pipe and plan.forms == forms and plan.most_bends == most_bends
  }

  claim if result is some(plan) and shape.is_symmetric() { plan.is_symmetric() }
  claim if forms.is_empty() { result is none }

  (sketch, stage) = (Sketch(shape, pipe), Stage(shape, pipe, forms, most_bends))
  earlier: List<Stage> = if fewer_forms_may_help(stage, sketch) {
    stages_for(shape, pipe, forms[..forms.size - 1], most_bends)
  } else {
    []
  }

  choose(stage, earlier, sketch)?.among(forms)
}

// The one-piece hoop of stage `i`. It's what `plan_for` gives for those forms, with no new fitting.
pub fn one_piece_at(stages: [Stage], i: Size, sketch: Sketch) -> Plan? {
  earlier = stages[..if fewer_forms_may_help(stages[i], sketch) { i } else { 0 }]
  choose(stages[i], earlier, sketch)?.among(stages[i].forms)
}

pub proof fn each_stage_is_what_the_page_gives(
  shape: Shape,
  pipe: PipeLength,
  forms: [Radius],
  most_bends: Size,
  i: Size,
) {
  require i < forms.size
  claim if stages_for(shape, pipe, forms, most_bends) returns stages
      and plan_for(shape, pipe, forms[..i + 1], most_bends) returns plan {
    one_piece_at(stages, i, Sketch(shape, pipe)) == plan
  }

  wider_forms_change_no_stage(shape, pipe, forms, most_bends, i)
}

pub fn misses_width(hoop: Hoop, sketch: Sketch) -> Bool {
  (hoop.feet_apart() - sketch.shown_width()).abs() > most_off_width
}

// No fit's legs lean out, so none is narrower than one bend can be, except by the rounding of its
// marks. If one bend is far too wide, there's no need to look.
fn fewer_forms_may_help(stage: Stage, sketch: Sketch) -> Bool {
  one_bend = stage.fits[0] else return false
  Hoop(one_bend).feet_apart() <= sketch.shown_width() + 2 * most_off_width
    and not stage.fits.all(fit => fit is some(plan) and not misses_width(Hoop(plan), sketch))
}

// `stray` is the figure in "within N mm of your sketch".
data Rated { plan: Plan, misses: Bool, stray: Int }

fn Rated.new(take plan: Plan, sketch: Sketch) -> Rated {
  claim result.plan == plan

  hoop = Hoop(plan)
  Rated { plan, misses: misses_width(hoop, sketch), stray: hoop.within_mm_of(sketch) }
}

// Settles each limit on bends in turn, so that a fit's rivals are what the page really gives for
// the lower ones. The fits of the earlier stages only become rivals where a fit misses the Width.
fn choose(stage: Stage, earlier: [Stage], sketch: Sketch) -> Plan? {
  claim if result is some(plan) { is_among(plan, stage, earlier) }
  claim if result is some(plan) and sketch.is_symmetric { plan.is_symmetric() }

  var rivals = List<Rated>(), chosen: Rated? = none
  for i, fit in stage.fits {
    invariant every rival in rivals { is_among(rival.plan, stage, earlier) }

    chosen = fit.map(plan => Rated(plan, sketch))
    if chosen?.misses else true {
      others = earlier.filter_map(it => it.fits[i]).map(plan => Rated(plan, sketch))
      rivals += others.filter(other => not other.misses)
    }

    if rivals.min_by(it => (it.misses, it.stray)) is some(rival) and rival.outdoes(chosen) {
      chosen = rival
    }

    if chosen is some(settled) { rivals.push(settled) }
  }

  plan = try chosen?.plan
  if sketch.is_symmetric and not plan.is_symmetric() { panic("one side is the other turned over") }
  plan
}

spec fn is_among(plan: Plan, stage: Stage, earlier: [Stage]) -> Bool {
  stage.fits.has(plan) or any other in earlier { other.fits.has(plan) }
}

// The feet come before nearness to the sketch.
fn Rated.outdoes(self, fitted: Rated?) -> Bool {
  fit = fitted else return not @misses
  if @misses != fit.misses { fit.misses } else { @stray + stray_tolerance < fit.stray }
}
