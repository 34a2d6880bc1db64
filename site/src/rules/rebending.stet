// Another way to bend a hoop whose one-piece marks can't be joined. Tighter bends leave longer
// straights, so it starts with just the tightest form, and adds the others one by one. At each
// stage it does all that it would for a farm with only those forms, so no form hides a way.
import ./hoop { Hoop }
import ./marking { Fits }
import ./one_piece { Stage, plan_for, stages_for }
import ./plan { Piece, Plan }
import ./refitting { Aim, refit }
import ./sections { Stock }
import ./shape { Shape }
import ./sketch { Sketch }
import ./zones { can_join }

// `whole` has the one-piece marks. Returns none if no way is found.
pub fn bend_for_joints(shape: Shape, whole: Plan, stock: Stock) -> Plan? {
  claim if result is some(plan) { plan.is_like(whole) and will_do(plan, whole, stock) }
  claim if result is some(plan) and shape.is_symmetric() { plan.is_symmetric() }
  claim if result is none { not tighter_forms_would_do(shape, whole, stock) }

  aim = Aim { whole, span: Hoop(whole).span, sketch: Sketch(shape, whole.pipe_length), stock }
  stages = stages_for(shape, whole.pipe_length, whole.forms, whole.most_bends)
  var best: Found? = none
  for plan in slid_plans(stages, aim) {
    invariant if best is some(found) { found.plan.is_like(whole) and aim.is_met_by(found.plan) }

    keep_if_nearer(edit best, plan, aim)
  }

  for i, stage in stages {
    invariant if best is some(found) { found.plan.is_like(whole) and aim.is_met_by(found.plan) }
    invariant if best is none {
      every count in 0..=i { not would_do_with(count, shape, whole, stock) }
    }

    keep_if_nearer(edit best, stage.plan, aim)
    keep_if_nearer(edit best, last_fit(stage), aim)
  }

  best?.plan
}

// `stray` is the figure in "within N mm of your sketch".
data Found { plan: Plan, stray: Int }

fn keep_if_nearer(edit best: Found?, proposed: Plan?, aim: Aim) {
  claim best == old best
    or (best is some(found)
      and proposed?.among(aim.whole.forms) == found.plan
      and aim.is_met_by(found.plan))
  claim if proposed is some(plan) and aim.is_met_by(plan.among(aim.whole.forms)) {
    best is not none
  }

  plan = proposed?.among(aim.whole.forms) else return
  if not aim.is_met_by(plan) { return }
  stray = Hoop(plan).within_mm_of(aim.sketch)
  if best is some(found) and found.stray <= stray { return }
  best = Found { plan, stray }
}

// A fit that was passed over for the one-piece hoop may still be the best one to join.
fn last_fit(stage: Stage) -> Plan? { stage.fits[stage.fits.size - 1] }

// Marks to slide from, the last span that they were slid toward, and what came of each try.
data Start { pieces: List<Piece>, tried: F64? = none, slid: List<Plan> = [] }

fn Start.meets(self, aim: Aim) -> Bool { @slid.any(plan => aim.is_met_by(plan)) }

spec fn are_like(starts: [Start], whole: Plan) -> Bool {
  every start in starts {
    every plan in start.slid { plan.is_like(whole) }
  }
}

// Slides each stage's marks to make room for joints. The widest forms' come first in the result.
fn slid_plans(stages: [Stage], aim: Aim) -> List<Plan> {
  claim every plan in result { plan.is_like(aim.whole) }

  var starts = List<Start>()
  for i, stage in stages {
    invariant are_like(starts, aim.whole)

    // Fewer bends leave longer straights too, so those are tried on the tightest form.
    fits: Fits = if i == 0 { stage.fits } else { [last_fit(stage)] }
    for fit in (fits + [stage.plan]).filter_map(it => it) {
      if starts.any(start => start.pieces == fit.pieces) { continue }
      starts.insert(0, Start { pieces: fit.pieces })
    }

    slide_toward(Aim { ..aim, span: Hoop(stage.plan else continue).span }, edit starts)
  }

  starts.flat_map(start => start.slid)
}

// Sliding is slow, and most stages have about the same feet, so what was found before is kept. A
// start that has never worked is only tried again while there's no way at all.
fn slide_toward(aim: Aim, edit starts: [Start]) {
  claim if are_like(old starts, aim.whole) { are_like(starts, aim.whole) }

  var has_way = starts.any(start => start.meets(aim))
  for edit start in starts {
    has_failed = start.tried is not none and start.slid.is_empty()
    if start.tried == aim.span or start.meets(aim) or (has_failed and has_way) { continue }
    start.tried = aim.span
    start.slid.push(refit(start.pieces, aim) else continue)
    has_way = true
  }
}

spec fn will_do(plan: Plan, whole: Plan, stock: Stock) -> Bool {
  can_join(plan.pieces, stock) and (Hoop(plan).span - Hoop(whole).span).abs() <= 15.0
}

// Whether removing the widest forms, one after another, ever gives a hoop that will do.
pub spec fn tighter_forms_would_do(shape: Shape, whole: Plan, stock: Stock) -> Bool {
  any count in 0..whole.forms.size { would_do_with(count, shape, whole, stock) }
}

spec fn would_do_with(count: Int, shape: Shape, whole: Plan, stock: Stock) -> Bool {
  plan_for(shape, whole.pipe_length, whole.forms[..count], whole.most_bends) returns _
    and plan_for(shape, whole.pipe_length, whole.forms[..count], whole.most_bends) is some(plan)
    and will_do(plan.among(whole.forms), whole, stock)
}
