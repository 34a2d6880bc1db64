// The marks on one pipe. Every length is in whole millimeters, measured along the pipe's middle.

pub const tightest_radius = 150
pub const widest_radius = 12_000

// A bending form is known by the radius that it leaves in the pipe.
pub type Radius = Int where tightest_radius <= it <= widest_radius
pub type PipeLength = Int where 2000 <= it <= 15_000

// The pipe between two marks. It's bent on `form`, or left straight if that's none.
pub data Piece { from: Int, to: Int, form: Radius? = none }

pub fn Piece.length(self) -> Int { @to - @from }

// What a fit asks for: that the pipe go on as far as `to`, on this form or else straight.
pub data Run { to: Int, form: Radius? = none }

pub type Plan {
  pub readonly pipe_length: PipeLength,
  pub readonly forms: List<Radius>,
  pub readonly pieces: List<Piece>,
}
  // The pieces add up to the pipe, and every arc is bent on one of the forms.
  claim @pieces.sum(piece => piece.to - piece.from) == @pipe_length
  claim every piece in @pieces {
    if piece.form is some(radius) { @forms.has(radius) }
  }
  // No mark is off the pipe, and no part of the pipe is left out or bent twice.
  claim every piece in @pieces { 0 <= piece.from < piece.to <= @pipe_length }
  claim @pieces.size > 0 and @pieces[0].from == 0 and @pieces[@pieces.size - 1].to == @pipe_length
  claim every i in 1..@pieces.size { @pieces[i].from == @pieces[i - 1].to }

// Marks a pipe where the runs end. A run with no length is dropped, one that overshoots stops at
// the pipe's end, and any pipe that's left over stays straight. Returns none if a form is missing.
pub fn mark_pipe(pipe_length: PipeLength, forms: [Radius], runs: [Run]) -> Plan? {
  claim (result is none) == any run in runs { run.form is some(radius) and not forms.has(radius) }
  claim if result is some(plan) { plan.pipe_length == pipe_length and plan.forms == forms }

  var pieces = List<Piece>(), marked = 0
  for run in runs {
    if run.form is some(radius) and not forms.has(radius) { return none }
    to = min(run.to, pipe_length)
    if to <= marked { continue }
    pieces.push(Piece { from: marked, to, form: run.form })
    marked = to
  }

  if marked < pipe_length { pieces.push(Piece { from: marked, to: pipe_length }) }
  Plan { pipe_length, forms, pieces }
}

pub fn Plan.bend_count(self) -> Int { @pieces.count(piece => piece.form is not none) }
