import ./design { BendLimit }
import ./samples { Dials, farm_design }

test "the runs end at the end of the pipe, with none to be cut short" (
  dials: Dials,
  pipe: PipeLength,
  forms: List<Radius>,
) {
  sketch = Sketch(dials.shape(), pipe)
  bends = choose_bends(sketch, forms, 7)[6] else return
  runs = runs_for(bends, sketch.span, pipe, each(usual_lifts, flattening_lifts)) else return
  expect runs.last()?.to == pipe
}

// One number that depends on every mark and form of 60 farms.
fn checksum_of_marks(most_bends: BendLimit) -> Int {
  var sum = 0
  for seed in 0..60 {
    farm = farm_design(100 * most_bends + seed)
    fit = fits_for(farm.shape, farm.pipe_length, farm.forms, 9)[most_bends - 1]
      else panic("there's no fit")
    for piece in fit.pieces {
      sum = ((sum * 20_011 + piece.to) * 20_011 + (piece.form else 0)) % 1_000_000_007
    }
  }

  sum
}

// A design is saved without its marks, and a grower may have bent half their hoops by them. If this
// fails, `stet eval --since` shows which have changed. one_piece.tests says when a fit is replaced.
test "a saved design with two bends or more is fitted with the same marks" {
  set_time_limit(120s)
  expect List.filled_by(8, i => checksum_of_marks(i + 2))
    == [833133118, 713438838, 625067730, 406332077, 271576184, 966645073, 752186932, 537655043]
}
