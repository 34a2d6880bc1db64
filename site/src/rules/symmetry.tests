// A symmetric sketch gets a hoop that can't go in backward. This doesn't call `Plan.is_symmetric`,
// which the code checks itself with.
import ./design { Design }
import ./plan { Piece, PipeLength, Plan }
import ./rebending { bend_for_joints }
import ./samples { Dials, design_of_any_kind, planned }
import ./shape { Preset }
import ./zones { can_join }

// Two arcs that meet in the middle of an odd length can't be equal, so a mark may be 1 mm out.
pub fn expect_the_same_from_either_end(pieces: [Piece], pipe: Int) {
  for i, piece in pieces {
    twin = pieces[pieces.size - 1 - i]
    expect piece.form == twin.form and (piece.from + twin.to - pipe).abs() <= 1
  }
}

pub fn expect_the_same_bends_from_either_foot(plan: Plan) {
  bends = plan.pieces.filter(piece => piece.form is not none)
  expect_the_same_from_either_end(bends, plan.pipe_length)
}

test "a symmetric hoop has the same marks from either end" (dials: Dials, pipe_length: PipeLength) {
  design = Design { shape: dials.shape().mirrored(), pipe_length, most_bends: 7 }
  plan = planned(design) else panic("there's no plan")
  expect_the_same_from_either_end(plan.pieces, pipe_length)
}

test "a symmetric preset has exactly the same pieces from either end" (preset: Preset) {
  design = Design { shape: preset.shape().mirrored(), most_bends: 7 }
  plan = planned(design) else panic("there's no plan")
  pieces = plan.pieces.map(piece => (piece.length(), piece.form))
  expect pieces == pieces.reversed()
}

test "a poor fit, which no lift brings to length, still has the same pieces from either end" {
  dials = Dials { rise: 0, peak: none, left: (252, 0), right: none, roundness: (0, 0) }
  design = Design { shape: dials.shape(), pipe_length: 2000, most_bends: 7 }
  plan = planned(design) else panic("there's no plan")
  lengths = plan.pieces.map(piece => piece.length())
  expect lengths == lengths.reversed()
}

test "a symmetric sketch gets the same bends from either foot, joined or not" {
  set_time_limit(300s)
  design = design_of_any_kind(each(0..700))
  if not design.shape.is_symmetric() { return }
  whole = planned(design) else return
  expect_the_same_bends_from_either_foot(whole)
  stock = design.stock() else panic("it has a bought length")
  if can_join(whole.pieces, stock) { return }
  expect_the_same_bends_from_either_foot(bend_for_joints(design.shape, whole, stock) else return)
}
