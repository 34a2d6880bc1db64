// Another way to bend a hoop whose one-piece marks can't be joined. It fits the sketch again with
// fewer and fewer of the widest forms, since tighter bends leave longer straights. Each fit is
// tried as it is, and with its marks slid to make room.
import ./hoop { Hoop }
import ./one_piece { plan_for }
import ./plan { Plan }
import ./refitting { Aim, refit }
import ./sections { Stock }
import ./shape { Shape }
import ./sketch { Sketch }
import ./zones { can_join }

// `stray` is the figure in "within N mm of your sketch".
data Found { plan: Plan, stray: Int }

// `whole` has the one-piece marks. Returns none if no way is found.
pub fn bend_for_joints(shape: Shape, whole: Plan, stock: Stock) -> Plan? {
  claim if result is some(plan) { plan.is_like(whole) and will_do(plan, whole, stock) }
  claim if result is some(plan) and shape.is_symmetric() { plan.is_symmetric() }
  claim if result is none { not tighter_forms_would_do(shape, whole, stock) }

  aim = Aim { whole, span: Hoop(whole).span, sketch: Sketch(shape, whole.pipe_length), stock }
  var best: Found? = none, last = copy whole
  keep_if_nearer(edit best, refit(whole.pieces, aim), aim)
  for count in reverse 0..whole.forms.size {
    invariant if best is some(found) { found.plan.is_like(whole) and aim.is_met_by(found.plan) }
    invariant if best is none {
      every tried in count..whole.forms.size { not would_do_with(tried, shape, whole, stock) }
    }

    // One bend is always on the nearest of its forms, so it's no use to remove another form, or
    // to go on once it can be joined.
    is_unused = not last.pieces.any(it => it.form == whole.forms[count])
    if best is not none and whole.most_bends == 1 and is_unused { continue }
    fit = plan_for(shape, whole.pipe_length, whole.forms[..count], whole.most_bends) else continue
    if fit.pieces != last.pieces { keep_if_nearer(edit best, refit(fit.pieces, aim), aim) }
    last = fit.among(whole.forms)
    keep_if_nearer(edit best, copy last, aim)
    if whole.most_bends == 1 and aim.is_met_by(last) { break }
  }

  // Fewer bends leave longer straights too.
  for most_bends in reverse 1..last.bend_count() {
    invariant if best is some(found) { found.plan.is_like(whole) and aim.is_met_by(found.plan) }
    invariant if best is none { not tighter_forms_would_do(shape, whole, stock) }

    if best is not none { break }
    fit = plan_for(shape, whole.pipe_length, whole.forms[..1], most_bends) else continue
    keep_if_nearer(edit best, refit(fit.pieces, aim), aim)
  }

  best?.plan
}

fn keep_if_nearer(edit best: Found?, proposed: Plan?, aim: Aim) {
  claim best == old best
    or (best is some(found) and proposed == found.plan and aim.is_met_by(found.plan))
  claim if proposed is some(plan) and aim.is_met_by(plan) { best is not none }

  plan = proposed else return
  if not aim.is_met_by(plan) { return }
  stray = Hoop(plan).within_mm_of(aim.sketch)
  if best is some(found) and found.stray <= stray { return }
  best = Found { plan, stray }
}

spec fn will_do(plan: Plan, whole: Plan, stock: Stock) -> Bool {
  can_join(plan.pieces, stock) and (Hoop(plan).span - Hoop(whole).span).abs() <= 15.0
}

// Whether removing the widest forms, one after another, ever gives a hoop that will do.
pub spec fn tighter_forms_would_do(shape: Shape, whole: Plan, stock: Stock) -> Bool {
  any count in 0..whole.forms.size { would_do_with(count, shape, whole, stock) }
}

spec fn would_do_with(count: Int, shape: Shape, whole: Plan, stock: Stock) -> Bool {
  plan_for(shape, whole.pipe_length, whole.forms[..count], whole.most_bends) is some(plan)
    and will_do(plan.among(whole.forms), whole, stock)
}
