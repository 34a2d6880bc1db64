// The shapes to try when looking for more growing room, without moving the feet.
import ./design { Design }
import ./hoop { Hoop }
import ./one_piece { plan_for }
import ./pulling { with_width }
import ./shape { Roundness, Shape, shoulder_near }
import ./shelter { work_out }
import ./sketch { Sketch }

// How far, in millimeters, the finished feet may be from those of the design that it starts from.
const most_off_start = 15.0

// How many widths a shape is sketched at, to get its finished feet there.
const most_tries = 4

// The rounder ones come first, so that a sharper hoop is only chosen if it holds more.
const corner_styles: List<(Roundness, Roundness)> = [(100, 100), (100, 10), (30, 10)]

pub fn shapes_to_try() -> List<Shape> {
  var shapes = List<Shape>()
  for (shoulder_roundness, peak_roundness) in corner_styles {
    for out in 65..=100 by 5 {
      for up in 45..=87 by 6 {
        shoulder = shoulder_near(F64(out) / 100.0, F64(up) / 100.0)
        shapes.push(Shape {
          rise: 0.5,
          left: shoulder,
          right: shoulder,
          shoulder_roundness,
          peak_roundness,
        })
      }
    }
  }

  shapes
}

// The best design so far, with how many tiers it holds. `span` is between `start`'s finished feet.
pub type Search { pub readonly best: Design, pub readonly tiers: Int, start: Design, span: F64? }
  claim @tiers == (work_out(@best)?.layout.tier_count() else 0)
  claim identical(@span, work_out(@start)?.hoop.span)
  // However many shapes it has taken, the finished feet are within 15 mm of where they began.
  claim identical(@best, @start)
    or (work_out(@start) is some(before)
      and work_out(@best) is some(after)
      and (after.hoop.span - before.hoop.span).abs() <= 15.0)
  // It never picks a shape that can't be joined.
  claim identical(@best, @start)
    or (work_out(@best) is some(after) and after.build is not :unjoinable(_))

pub fn Search.new(design: Design) -> Search {
  claim identical(result.start, design) and identical(result.best, design)

  shelter = work_out(design)
  tiers = shelter?.layout.tier_count() else 0
  Search { best: design, tiers, start: design, span: shelter?.hoop.span }
}

// Takes the shape, at the same span, if it holds more tiers than the best so far, sheds rain and
// can be joined.
pub fn Search.consider(edit self, shape: Shape) {
  // It never wins tiers by changing the pipe, the forms, the racks or the margin.
  claim identical(@best, Design { ..old @best, shape: @best.shape })
  claim identical(self, old self) or @tiers > old @tiers
  claim identical(@start, old @start)

  span = @span else return
  design = Design { ..@best, shape: with_finished_span(shape, @start, span) else return }
  shelter = work_out(design) else return
  if shelter.may_pool_rain() or shelter.build is :unjoinable(_) { return }
  if shelter.layout.tier_count() > @tiers and shelter.hoop.span.is_near(span, most_off_start) {
    @best = design
    @tiers = shelter.layout.tier_count()
  }
}

// The shape, sketched at a width that gives this span once the farm has bent it. A sketch that
// already has about that width is tried as it is, so that a width that was typed tends to stay.
fn with_finished_span(shape: Shape, farm: Design, span: F64) -> Shape? {
  sketched = Sketch(farm.shape, farm.pipe_length).width
  var width = if sketched.is_near(span, most_off_start) { sketched } else { span }
  for _ in 0..most_tries {
    tried = with_width(shape, farm.pipe_length, width)
    hoop = Hoop(try plan_for(tried, farm.pipe_length, farm.forms, farm.most_bends))
    if hoop.span.is_near(span, most_off_start) { return tried }
    width += span - hoop.span
  }

  none
}
