import ./design { Design }
import ./samples { design_of_any_kind, planned, sectioned_design }
import ./shape { Preset }
import ./shelter { work_out }
import ./slow_joints { fewest_sections }
import ./symmetry { expect_the_same_bends_from_either_foot }

// What a grower could get by hand: the least "within N mm" from removing their widest forms.
fn best_by_hand(design: Design, whole: Plan, stock: Stock) -> Int? {
  var fewer = design, figures = List<Int>()
  for form in reverse design.forms {
    fewer.remove_form(form)
    plan = planned(fewer) else continue
    if fewest_sections(plan, stock) is none { continue }
    if (Hoop(plan).span - Hoop(whole).span).abs() > 15.0 { continue }
    figures.push(Hoop(plan).within_mm_of(Sketch(design.shape, design.pipe_length)))
  }

  figures.min()
}

test "new bends can be joined, keep the feet, and are no worse than removing the widest forms" {
  set_time_limit(300s)
  var rebent = 0

  // In the last two, the fit gets much worse as forms are removed, and then better again.
  for seed in List.filled_by(600, i => i) + [13_837, 29_582] {
    design = sectioned_design(seed)
    stock = design.stock() else panic("it has a bought length")
    whole = planned(design) else panic("there's no plan")
    if can_join(whole.pieces, stock) { continue }
    by_hand = best_by_hand(design, whole, stock)
    plan = bend_for_joints(design.shape, whole, stock) else {
      expect by_hand is none
      continue
    }

    hoop = Hoop(plan)
    expect fewest_sections(plan, stock) is not none and hoop.span.is_near(Hoop(whole).span, 15.0)
    expect plan.forms == design.forms and plan.bend_count() <= design.most_bends
    expect hoop.points().all(point => point.y > -0.001)
    expect hoop.stretches.sum(stretch => stretch.turn()).to_degrees() < 182.0
    if design.shape.is_symmetric() { expect_the_same_bends_from_either_foot(plan) }
    if by_hand is some(figure) {
      expect hoop.within_mm_of(Sketch(design.shape, design.pipe_length)) <= figure
    }

    rebent += 1
  }

  expect rebent >= 50
}

// The hoop that the page gives, if it has marks and an order.
fn joined(design: Design) -> Hoop? {
  shelter = try work_out(design)
  if shelter.build.order() is none { none } else { shelter.hoop }
}

test "changed bends are as near the sketch as any joined hoop that removing the widest forms gives" {
  set_time_limit(300s)
  var design = design_of_any_kind(each(0..400))
  whole = planned(design) else return
  if can_join(whole.pieces, design.stock() else panic("it has a bought length")) { return }
  (given, sketch) = (joined(design), Sketch(design.shape, design.pipe_length))
  for form in reverse whole.forms {
    design.remove_form(form)
    way = joined(design) else continue
    if (way.span - Hoop(whole).span).abs() > 15.0 { continue }
    expect given is some(hoop) and hoop.within_mm_of(sketch) <= way.within_mm_of(sketch)
  }
}

// The one-piece marks, which can't be joined, and the new ones.
fn before_and_after(design: Design) -> (Plan, Plan) {
  whole = planned(design) else panic("there's no plan")
  stock = design.stock() else panic("it has no bought length")
  expect not can_join(whole.pieces, stock)
  (whole, bend_for_joints(design.shape, whole, stock) else panic("no way was found"))
}

test "straights that are a little short are lengthened, at little cost" {
  design = Design { shape: Preset.high_wall.shape(), bought_length: 3000 }
  (whole, plan) = before_and_after(design)
  sketch = Sketch(design.shape, 8000)
  expect Hoop(plan).within_mm_of(sketch) <= Hoop(whole).within_mm_of(sketch) + 2
}

test "with only one form, a bend that's longer than a length is made in parts" {
  design = Design {
    shape: Preset.high_wall.shape(),
    pipe_length: 12_000,
    forms: [2200],
    most_bends: 9,
    bought_length: 2000,
  }

  (whole, plan) = before_and_after(design)
  expect whole.pieces.count(piece => piece.form is not none and piece.length() > 2000) == 2
  stock = design.stock() else panic("it has a bought length")
  aim = Aim { whole, span: Hoop(whole).span, sketch: Sketch(design.shape, 12_000), stock }
  in_parts = refit(whole.pieces, aim) else panic("the one-piece marks can't be slid")
  expect in_parts.bend_count() == whole.bend_count() + 2
  expect Hoop(plan).within_mm_of(aim.sketch) <= Hoop(in_parts).within_mm_of(aim.sketch) < 100
}

// The marks of every hoop that the search gathers.
fn marks_to_try(design: Design) -> List<List<Piece>> {
  whole = planned(design) else return []
  (sketch, stock) = (Sketch(design.shape, design.pipe_length), design.stock())
  aim = Aim { whole, span: Hoop(whole).span, sketch, stock: stock else panic("it buys lengths") }
  hoops_to_try(design.shape, aim).map(plan => plan.pieces)
}

test "whatever slides are skipped, every hoop that's tried without the widest form is tried with it" {
  set_time_limit(300s)
  design = design_of_any_kind(each(0..200))
  all = marks_to_try(design)
  fewer = marks_to_try(Design { ..design, forms: design.forms[..design.forms.size - 1] })
  expect fewer.all(pieces => all.has(pieces))
}

test "where the tightest form leaves no room, fewer bends may" {
  (whole, plan) = before_and_after(sectioned_design(each(1522, 2137)))
  expect plan.bend_count() < whole.bend_count()
}
