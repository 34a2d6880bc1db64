// The marks on one pipe. Every length is in whole millimeters, measured along the pipe's middle.

pub const tightest_radius = 150
pub const widest_radius = 12_000

// A form can't grip less pipe than this.
pub const shortest_arc = 80

// A bending form is known by the radius that it leaves in the pipe.
pub type Radius = Int where tightest_radius <= it <= widest_radius
pub type PipeLength = Int where 2000 <= it <= 15_000

// The pipe between two marks. It's bent on `form`, or left straight if that's none.
pub data Piece { from: Int, to: Int, form: Radius? = none }

pub fn Piece.length(self) -> Int { @to - @from }

// What a fit asks for: that the pipe go on as far as `to`, on this form or else straight.
pub data Run { to: Int, form: Radius? = none }

pub type Plan {
  pub readonly pipe_length: PipeLength,
  pub readonly forms: List<Radius>,
  pub readonly most_bends: Size,
  pub readonly pieces: List<Piece>,
}
  // The pieces add up to the pipe, and every arc is bent on one of the forms.
  claim @pieces.sum(piece => piece.to - piece.from) == @pipe_length
  claim every piece in @pieces {
    if piece.form is some(radius) { @forms.has(radius) }
  }
  // No mark is off the pipe, and no part of the pipe is left out or bent twice.
  claim every piece in @pieces { 0 <= piece.from < piece.to <= @pipe_length }
  claim @pieces.size > 0 and @pieces[0].from == 0 and @pieces[@pieces.size - 1].to == @pipe_length
  claim every i in 1..@pieces.size { @pieces[i].from == @pieces[i - 1].to }
  // A form can grip every arc, and there are no more arcs than the grower allowed.
  claim every piece in @pieces { piece.form is none or piece.to - piece.from >= 80 }
  claim @pieces.count(piece => piece.form is not none) <= @most_bends

// Marks a pipe where the runs end. A straight with no length is dropped, a run that overshoots
// stops at the pipe's end, and any pipe that's left over stays straight. Returns none if there are
// too many arcs, or if one of them has no form or is too short to grip.
pub fn mark_pipe(pipe_length: PipeLength, forms: [Radius], most_bends: Size, runs: [Run]) -> Plan? {
  spec arcs = runs.count(run => run.form is not none)
  claim (result is not none) == (arcs <= most_bends and can_bend(runs, pipe_length, forms))
  claim if result is some(plan) {
    plan.pipe_length == pipe_length
      and plan.forms == forms
      and plan.most_bends == most_bends
      and plan.bend_count() == arcs
  }

  if runs.count(run => run.form is not none) > most_bends { return none }
  var pieces = List<Piece>(), marked = 0
  for i, run in runs {
    invariant every j in 0..i { min(runs[j].to, pipe_length) <= marked }
    invariant marked == 0 or any j in 0..i { runs[j].to >= marked }

    to = min(run.to, pipe_length)
    if run.form is some(radius) and (not forms.has(radius) or to - marked < shortest_arc) {
      return none
    }

    if to <= marked { continue }
    pieces.push(Piece { from: marked, to, form: run.form })
    marked = to
  }

  if marked < pipe_length { pieces.push(Piece { from: marked, to: pipe_length }) }
  Plan { pipe_length, forms, most_bends, pieces }
}

// Whether every arc has its form, and 80 mm of the pipe that no earlier run has taken.
spec fn can_bend(runs: [Run], pipe_length: Int, forms: [Radius]) -> Bool {
  every i, run in runs {
    if run.form is some(radius) {
      spec latest_start = min(run.to, pipe_length) - 80
      forms.has(radius) and latest_start >= 0 and every j in 0..i { runs[j].to <= latest_start }
    }
  }
}

pub fn Plan.bend_count(self) -> Int { @pieces.count(piece => piece.form is not none) }

// Whether it has the same bends from either foot. Two arcs that meet in the middle of an odd length
// can't be equal, so a mark may be 1 mm out.
pub fn Plan.is_symmetric(self) -> Bool {
  @pieces.all(
    piece => piece.form is none
      or @pieces.any(
        twin => twin.form == piece.form
          and (piece.from + twin.to - @pipe_length).abs() <= 1
          and (piece.to + twin.from - @pipe_length).abs() <= 1
      )
  )
}

// The same marks, for a farm that has these forms and more.
pub fn Plan.among(self, forms: [Radius]) -> Plan {
  require @forms.all(form => forms.has(form))

  Plan { ..self, forms }
}

// Whether it's for this pipe and this limit on bends.
pub spec fn Plan.is_for(self, pipe: PipeLength, most_bends: Size) -> Bool {
  @pipe_length == pipe and @most_bends == most_bends
}

// Whether the two are for the same pipe, the same forms and the same limit on bends.
pub spec fn Plan.is_like(self, other: Plan) -> Bool {
  @pipe_length == other.pipe_length and @forms == other.forms and @most_bends == other.most_bends
}
