// A design is saved without its marks, and a grower may have bent half their hoops by them. So
// these tests pin the answers for generated designs, and fail if any of them changes.
//
// When a checksum fails, find the designs that changed, by giving its line to `stet eval`:
//
//     stet eval --since HEAD --for 5m site/src/rules/pinned.tests 'answers_for(farm_design(each(0..200)))'
//
// If they weren't meant to change, mend the code. If they were, put in the new number, and say in
// the commit which designs change and why. A change to samples.tests moves the numbers too, so make
// that in a commit of its own.
import ./design { BendLimit, Design }
import ./plan { Plan }
import ./samples { design_of_any_kind, farm_design, sectioned_design }
import ./shelter { work_out }
import ./slow_joints { fewest_sections }
import ./stages { Stage }

fn checksum(count: Size, numbers_for: fn(Int) -> List<Int>) -> Int {
  var sum = 0
  for seed in 0..count {
    for number in numbers_for(seed) { sum = (sum * 20_011 + number).floor_mod(1_000_000_007) }
  }

  sum
}

fn marks_of(plan: Plan) -> List<Int> {
  plan.pieces.flat_map(piece => [piece.to, piece.form else 0])
}

// The marks as they're fitted, before one_piece.stet has had its say.
fn fitted_marks(most_bends: BendLimit, seed: Int) -> List<Int> {
  farm = farm_design(100 * most_bends + seed)
  fits = Stage(farm.shape, farm.pipe_length, farm.forms, 9).fits
  marks_of(fits[most_bends - 1] else panic("there's no fit"))
}

// The marks, the racks, the cover, whether the bends were changed, the joints and the order.
fn answers_for(design: Design) -> List<Int> {
  shelter = work_out(design) else panic("there's no plan")
  var numbers = marks_of(shelter.plan)
  numbers += shelter.layout.racks.flat_map(rack => [rack.left, rack.top])
  if shelter.cover is some(cover) { numbers += [cover.from, cover.to, cover.width] }
  if shelter.build.order() is some(order) {
    numbers.push(if shelter.build is :rebent(_) { 1 } else { 0 })
    numbers += order.split.joints() + order.batches.flat_map(batch => [batch.count] + batch.cuts)
  }

  numbers
}

test "60 farms for each Most bends from 2 to 9 keep their fitted marks" {
  set_time_limit(120s)
  expect List.filled_by(8, i => checksum(60, seed => fitted_marks(i + 2, seed)))
    == [833133118, 713438838, 625067730, 406332077, 271576184, 966645073, 752186932, 537655043]
}

test "200 farms with no bought length keep their marks, racks and cover" {
  set_time_limit(120s)
  expect checksum(200, seed => answers_for(farm_design(seed))) == 676000764
}

test "400 farms that buy lengths keep their marks, racks, cover, joints and order" {
  set_time_limit(120s)
  expect checksum(400, seed => answers_for(sectioned_design(seed))) == 918098189
}

test "400 farms, most with only wide forms, keep their marks, racks, cover, joints and order" {
  set_time_limit(120s)
  expect checksum(400, seed => answers_for(design_of_any_kind(seed))) == 9956309
}

// The seeds for which the page finds no way to join the hoop. A better search may shorten this
// list. But don't add to it, even when the checksums are meant to change: that farm would lose its
// sheet.
const seeds_with_no_way = [
  3, 7, 16, 23, 32, 34, 43, 47, 49, 53, 56, 59, 61, 65, 82, 91, 92, 107, 109, 110, 116, 122, 131,
  143, 145, 147, 152, 153, 163, 176, 179, 185, 193, 194, 197, 205, 208, 212, 215, 218, 223, 229,
  231, 234, 239, 248, 251, 259, 271, 275, 278, 281, 284, 289, 296, 304, 307, 313, 317, 320, 322,
  326, 331, 332, 335, 345, 349, 350, 355, 358, 362, 364, 367, 368, 373, 374, 388, 389,
]

test "a farm whose hoop could be joined still can be, whatever its marks are now" {
  set_time_limit(120s)
  seed = each(0..400)
  if seeds_with_no_way.has(seed) { return }
  order = work_out(design_of_any_kind(seed))?.build.order() else panic("no way was found")
  expect fewest_sections(order.split.plan, order.split.stock) is not none
}
