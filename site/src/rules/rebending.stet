// Another way to bend a hoop whose one-piece marks can't be joined.
import ./hoop { Hoop }
import ./marking { plan_for }
import ./plan { Plan }
import ./sections { Stock }
import ./shape { Shape }
import ./sketch { Sketch }
import ./zones { can_join }

// How far, in millimeters, the finished feet may be from the one-piece hoop's.
const span_tolerance = 15.0

// `whole` has the one-piece marks. Returns none if no way is found.
pub fn bend_for_joints(shape: Shape, whole: Plan, stock: Stock) -> Plan? {
  claim if result is some(plan) {
    plan.pipe_length == whole.pipe_length
      and plan.forms == whole.forms
      and plan.most_bends == whole.most_bends
      and will_do(plan, whole, stock)
  }

  claim if result is none { not tighter_forms_would_do(shape, whole, stock) }

  var found = List<Plan>()
  for count in reverse 0..whole.forms.size {
    plan = with_tightest(count, shape, whole) else continue
    if will_do(plan, whole, stock) { found.push(plan) }
  }

  sketch = Sketch(shape, whole.pipe_length)
  found.min_by(plan => Hoop(plan).within_mm_of(sketch))
}

// Whether removing the widest forms, one after another, ever gives a hoop that will do.
pub spec fn tighter_forms_would_do(shape: Shape, whole: Plan, stock: Stock) -> Bool {
  any count in 0..whole.forms.size {
    plan_for(shape, whole.pipe_length, whole.forms[..count], whole.most_bends) is some(plan)
      and will_do(plan.among(whole.forms), whole, stock)
  }
}

fn with_tightest(count: Size, shape: Shape, whole: Plan) -> Plan? {
  plan_for(shape, whole.pipe_length, whole.forms[..count], whole.most_bends)?.among(whole.forms)
}

fn will_do(plan: Plan, whole: Plan, stock: Stock) -> Bool {
  can_join(plan.pieces, stock) and Hoop(plan).span.is_near(Hoop(whole).span, span_tolerance)
}
