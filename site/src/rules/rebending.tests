import ./design { Design }
import ./samples { sectioned_design }
import ./slow_joints { fewest_sections }

fn planned(design: Design) -> Plan? {
  plan_for(design.shape, design.pipe_length, design.forms, design.most_bends)
}

// What a grower could get by hand: the least "within N mm" from removing their widest forms.
fn best_by_hand(design: Design, whole: Plan, stock: Stock) -> Int? {
  var fewer = design, figures = List<Int>()
  for form in reverse design.forms {
    fewer.remove_form(form)
    plan = planned(fewer) else continue
    if fewest_sections(plan, stock) is none { continue }
    if (Hoop(plan).span - Hoop(whole).span).abs() > 15.0 { continue }
    figures.push(Hoop(plan).within_mm_of(Sketch(design.shape, design.pipe_length)))
  }

  figures.min()
}

test "new bends can be joined, keep the feet, and are no worse than removing the widest forms" {
  set_time_limit(300s)
  var rebent = 0
  for seed in 0..600 {
    design = sectioned_design(seed)
    stock = design.stock() else panic("it has a bought length")
    whole = planned(design) else panic("there's no plan")
    if can_join(whole.pieces, stock) { continue }
    by_hand = best_by_hand(design, whole, stock)
    plan = bend_for_joints(design.shape, whole, stock) else {
      expect by_hand is none
      continue
    }

    hoop = Hoop(plan)
    expect fewest_sections(plan, stock) is not none and hoop.span.is_near(Hoop(whole).span, 15.0)
    expect plan.forms == design.forms and plan.bend_count() <= design.most_bends
    expect hoop.points().all(point => point.y > -0.001)
    expect hoop.stretches.sum(stretch => stretch.turn()).to_degrees() < 182.0
    if by_hand is some(figure) {
      expect hoop.within_mm_of(Sketch(design.shape, design.pipe_length)) <= figure
    }

    rebent += 1
  }

  expect rebent >= 50
}
