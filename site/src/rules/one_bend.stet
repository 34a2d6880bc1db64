// A hoop with a single bend. That's too few to follow a sketch, so the feet come first: the bend
// turns as far as it takes to put them at the sketch's width.
import math { pi }
import ./geometry { Point, Pose }
import ./hoop { Hoop }
import ./plan { PipeLength, Radius, Run, mark_pipe, shortest_arc }
import ./sketch { Sketch }

// How much of the straight pipe is in the left leg, in 1,024ths.
type Share = Int where 0 <= it <= 1024
const even_share = 512

data Arc { form: Radius, from: Int, to: Int }

// Ranks compare field by field, and the least is best. A form that can reach the sketch's width is
// judged by `stray`, its "within N mm" figure. One that can't comes after all of those, and is
// judged by `span`, which is how far apart it leaves the feet.
data Rank is Ordered { is_too_wide: Bool, stray: Int = 0, span: F64 = 0.0 }

// The best bend on one form.
pub type OneBend { arc: Arc, rank: Rank }

pub fn OneBend.new(sketch: Sketch, pipe: PipeLength, form: Radius) -> OneBend {
  if can_reach(sketch, pipe, form, even_share) {
    arc = arc_for(sketch, pipe, form, best_share(sketch, pipe, form))
    OneBend { arc, rank: Rank { is_too_wide: false, stray: arc.hoop(pipe).within_mm_of(sketch) } }
  } else {
    arc = arc_for(sketch, pipe, form, even_share)
    OneBend { arc, rank: Rank { is_too_wide: true, span: arc.span(pipe) } }
  }
}

// A tie goes to the wider form. Returns none if there are no forms.
pub fn runs_of_best(bends: [OneBend]) -> List<Run>? {
  bends.min_by(bend => (bend.rank, -bend.arc.form))?.arc.runs()
}

// Whether a half turn, or else the whole pipe, brings the feet in far enough, to the millimeter.
fn can_reach(sketch: Sketch, pipe: PipeLength, form: Radius, share: Share) -> Bool {
  length = min(pi * F64(form), F64(pipe))
  from = (F64(pipe) - length) * F64(share) / 1024.0
  span_of(pipe, form, from, from + length) <= sketch.width + 0.5
}

// Slides the bend along the pipe, by smaller and smaller steps, toward a lopsided sketch.
fn best_share(sketch: Sketch, pipe: PipeLength, form: Radius) -> Share {
  if sketch.is_symmetric { return even_share }
  var best: Share = even_share, least = misfit(sketch, pipe, form, even_share)
  for step in [256, 128, 64, 32, 16, 8, 4, 2, 1] {
    for share in [best - step, best + step] {
      if not can_reach(sketch, pipe, form, share) { continue }
      found = misfit(sketch, pipe, form, share)
      if found < least { (best, least) = (share, found) }
    }
  }

  best
}

// How far a leg leans out past its foot, and then how far the pipe strays from the sketch. This
// runs many times for each move of a drag, so it measures from fewer places than `stray_from`.
fn misfit(sketch: Sketch, pipe: PipeLength, form: Radius, share: Share) -> (F64, F64) {
  arc = arc_for(sketch, pipe, form, share)
  hoop = arc.hoop(pipe)
  steepest = max(hoop.pose_at(0.0).heading, -hoop.pose_at(F64(pipe)).heading)
  var stray = 0.0
  for i in 0..sketch.poses.size by 3 { stray = max(stray, hoop.distance_to(sketch.poses[i].at)) }
  for mark in arc.from..=arc.to by (arc.to - arc.from) / 10 {
    stray = max(stray, sketch.distance_to(hoop.pose_at(F64(mark)).at))
  }

  (max(0.0, steepest - pi / 2.0), stray)
}

// The arc of at most a half turn that puts the feet nearest to the sketch's.
fn arc_for(sketch: Sketch, pipe: PipeLength, form: Radius, share: Share) -> Arc {
  // The feet spread as more of the pipe is left straight. Equal legs need an even length of it.
  unit = if sketch.is_symmetric { 2 } else { 1 }
  half_turn = (pi * F64(form)).floor().to_int_clamped()
  var fewer = max(0, pipe - half_turn).ceil_div(unit), more = (pipe - shortest_arc) / unit
  while more - fewer > 1 {
    middle = (fewer + more) / 2
    if Arc(pipe, form, share, middle * unit).span(pipe) <= sketch.width {
      fewer = middle
    } else {
      more = middle
    }
  }

  (narrow, wide) = (Arc(pipe, form, share, fewer * unit), Arc(pipe, form, share, more * unit))
  if sketch.width - narrow.span(pipe) <= wide.span(pipe) - sketch.width { narrow } else { wide }
}

fn Arc.new(pipe: PipeLength, form: Radius, share: Share, straight: Int) -> Arc {
  from = straight * share / 1024
  Arc { form, from, to: from + pipe - straight }
}

fn Arc.runs(self) -> List<Run> { [Run { to: @from }, Run { to: @to, form: @form }] }

fn Arc.hoop(self, pipe: PipeLength) -> Hoop {
  Hoop(mark_pipe(pipe, [@form], 1, @runs()) else panic("the arc is long enough to grip"))
}

fn Arc.span(self, pipe: PipeLength) -> F64 { span_of(pipe, @form, F64(@from), F64(@to)) }

fn span_of(pipe: PipeLength, form: Radius, from: F64, to: F64) -> F64 {
  start = Pose { at: Point { x: from }, heading: 0.0 }
  start.advance(to - from, F64(form)).advance(F64(pipe) - to, none).at.length()
}
