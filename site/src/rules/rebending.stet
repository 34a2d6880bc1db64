// Another way to bend a hoop whose one-piece marks can't be joined. Tighter bends leave longer
// straights, so this goes through the stages of stages.stet, from the tightest form up. It gathers
// hoops at each, and takes the one that's nearest to the sketch, of those that meet the aim.
//
// No wide form hides a way that fewer forms would find. What's done at a stage depends only on that
// stage and those before it, and no hoop is dropped until the end. So the search for a farm with
// fewer forms is just the first part of this one, and skips the very slides that this one does.
import ./hoop { Hoop }
import ./one_piece { each_stage_is_what_the_page_gives, one_piece_at, plan_for }
import ./plan { Piece, Plan }
import ./refitting { Aim, refit }
import ./sections { Stock }
import ./shape { Shape }
import ./sketch { Sketch }
import ./stages { stages_for }
import ./zones { can_join }

// `whole` has the one-piece marks. Returns none if no way is found.
pub fn bend_for_joints(shape: Shape, whole: Plan, stock: Stock) -> Plan? {
  claim if result is some(plan) { plan.is_like(whole) and will_do(plan, whole, stock) }
  claim if result is some(plan) and shape.is_symmetric() { plan.is_symmetric() }
  claim if result is none { no_fewer_forms_will_do(shape, whole, stock) }

  aim = Aim { whole, span: Hoop(whole).span, sketch: Sketch(shape, whole.pipe_length), stock }
  ways = hoops_to_try(shape, aim).filter(plan => aim.is_met_by(plan))
  ways.min_by(plan => Hoop(plan).within_mm_of(aim.sketch))
}

spec fn will_do(plan: Plan, whole: Plan, stock: Stock) -> Bool {
  can_join(plan.pieces, stock) and (Hoop(plan).span - Hoop(whole).span).abs() <= 15.0
}

// Removing the widest forms, one after another, never gives a one-piece hoop that will do. The
// search doesn't call `plan_for` itself, so this can only speak of the calls that would return.
pub spec fn no_fewer_forms_will_do(shape: Shape, whole: Plan, stock: Stock) -> Bool {
  every count in 0..whole.forms.size {
    spec fewer = whole.forms[..count]
    if plan_for(shape, whole.pipe_length, fewer, whole.most_bends) returns some(plan) {
      not will_do(plan.among(whole.forms), whole, stock)
    }
  }
}

// Each stage's marks, once they're slid to make room for joints, and then as they stand. A tie goes
// to the first of these.
fn hoops_to_try(shape: Shape, aim: Aim) -> List<Plan> {
  proved require identical(aim.sketch, Sketch(shape, aim.whole.pipe_length))
  claim every plan in result { plan.is_like(aim.whole) }
  claim every count in 0..=aim.whole.forms.size { has_hoop_for(result, count, shape, aim.whole) }

  whole = aim.whole
  stages = stages_for(shape, whole.pipe_length, whole.forms, whole.most_bends)
  var starts = List<Start>(), unslid = List<Plan>()
  for i, stage in stages {
    invariant are_like(starts, whole) and every plan in unslid { plan.is_like(whole) }
    invariant every count in 0..=i { has_hoop_for(unslid, count, shape, whole) }

    proof each_stage_is_what_the_page_gives(
      shape, whole.pipe_length, whole.forms, whole.most_bends, i,
    )
    one_piece = one_piece_at(stages, i, aim.sketch)

    // A last fit that was passed over for the one-piece hoop may still be the best one to join.
    unslid += [one_piece, stage.last_fit()].filter_map(plan => plan?.among(whole.forms))

    // Fewer bends leave longer straights too, so those are tried on the tightest form.
    fits: List<Plan?> = if i == 0 { stage.fits } else { [stage.last_fit()] }
    add_starts(edit starts, fits + [one_piece])

    // A farm with just these forms would keep the feet of its own one-piece hoop.
    if one_piece is some(plan) {
      slide_toward(Aim { ..aim, span: Hoop(plan).span }, edit starts)
    }
  }

  starts.flat_map(start => start.slid) + unslid
}

// Whether these include the one-piece hoop of a farm with just the `count` tightest forms.
spec fn has_hoop_for(plans: [Plan], count: Int, shape: Shape, whole: Plan) -> Bool {
  if plan_for(shape, whole.pipe_length, whole.forms[..count], whole.most_bends) returns some(plan) {
    plans.has(plan.among(whole.forms))
  }
}

// Marks to slide from, the last span that they were slid toward, and each hoop that came of it.
data Start { pieces: List<Piece>, last_span: F64? = none, slid: List<Plan> = [] }

fn Start.has_met(self, aim: Aim) -> Bool { @slid.any(plan => aim.is_met_by(plan)) }

spec fn are_like(starts: [Start], whole: Plan) -> Bool {
  every start in starts {
    every plan in start.slid { plan.is_like(whole) }
  }
}

// The newest go first, so the widest forms' marks are slid first.
fn add_starts(edit starts: List<Start>, plans: [Plan?]) {
  for plan in plans.filter_map(it => it) {
    if starts.any(start => start.pieces == plan.pieces) { continue }
    starts.insert(0, Start { pieces: plan.pieces })
  }
}

// Sliding is slow, so some starts are skipped. A skip may miss a better hoop. But it mustn't depend
// on a later stage, or on the feet that all the forms give, or fewer forms could find more.
fn slide_toward(aim: Aim, edit starts: [Start]) {
  claim if are_like(old starts, aim.whole) { are_like(starts, aim.whole) }

  var has_way = starts.any(start => start.has_met(aim))
  for edit start in starts {
    // The same slide would end the same way.
    if start.last_span == aim.span { continue }

    // Most stages have about the same feet, so what an earlier one slid often serves this one too.
    if start.has_met(aim) { continue }

    // A start that has never worked is only tried again while there's no way at all.
    if has_way and start.last_span is not none and start.slid.is_empty() { continue }

    start.last_span = aim.span
    start.slid.push(refit(start.pieces, aim) else continue)
    has_way = true
  }
}
