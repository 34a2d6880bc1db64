import ./hoop { Hoop }
import ./plan { Plan }
import ./samples { farm_design, lopsided, tunnel }
import ./shelter { work_out }

fn space_under(plan: Plan) -> Space { Space { outline: Hoop(plan).outline(), diameter: 40 } }

fn racks_in(layout: Layout) -> List<(Int, Int)> {
  layout.racks.map(rack => (rack.left, rack.tiers))
}

test "two racks stand back to back in the middle, where the tunnel is highest" {
  // Corners may be 1,575 mm from (0, 1000). At 1,500 mm out that's 1,480 mm up, or three tiers.
  layout = pack(space_under(tunnel()), Racking { rack_width: 500, aisle_width: 500 })
  expect racks_in(layout) == [(-1500, 3), (-500, 5), (0, 5), (1000, 3)]
  expect layout.aisles.map(aisle => aisle.left) == [-1000, 500]
}

test "one millimeter more of margin can cost a rack" {
  low = Racking { rack_width: 500, aisle_width: 500, fewest_tiers: 1, most_tiers: 1 }
  expect pack(space_under(tunnel()), Racking { ..low, margin: 174 }).racks.size == 4
  expect pack(space_under(tunnel()), Racking { ..low, margin: 176 }).racks.size == 3
}

test "there are no racks if nobody could stand in the aisle, or no rack is low enough" {
  expect pack(space_under(lopsided()), Racking { headroom: 2400 }).racks.is_empty()
  expect pack(space_under(lopsided()), Racking { fewest_tiers: 5 }).aisles.is_empty()
}

// The most racks win, then the most tiers, and then the fewest aisles.
fn score_of(layout: Layout) -> (Int, Int, Int) {
  (layout.racks.size, layout.tier_count(), -layout.aisles.size)
}

// The slow way: try every order of racks and aisles from `at` on, and let the
// layout turn down what doesn't fit. `waiting` is a rack that's to be served by the next aisle.
fn best_by_trial(so_far: Layout, at: Int, waiting: Int?) -> (Int, Int, Int) {
  var best = score_of(so_far)

  var with_aisle = copy so_far
  if with_aisle.add_aisle(at)
      and (waiting is none or add_tallest(edit with_aisle, waiting else 0)) {
    best = max(best, best_by_trial(with_aisle, at + so_far.racking.aisle_width, none))
  }

  if waiting is not none { return best }
  var with_rack = copy so_far
  beyond = at + so_far.racking.rack_width
  if add_tallest(edit with_rack, at) { best = max(best, best_by_trial(with_rack, beyond, none)) }
  max(best, best_by_trial(so_far, beyond, at))
}

fn add_tallest(edit layout: Layout, left: Int) -> Bool {
  for tiers in reverse 1..=8 {
    if layout.add_rack(left, tiers) { return true }
  }

  false
}

test "no order of racks and aisles does better than the search" (
  racking: Racking,
  is_tunnel: Bool,
) {
  space = space_under(if is_tunnel { tunnel() } else { lopsided() })
  layout = pack(space, racking)
  for start in -3500..1500 by 97 {
    expect best_by_trial(Layout(space, racking), start, none) <= score_of(layout)
  }
}

test "the layout accepts every rack that the search proposes" (racking: Racking, is_tunnel: Bool) {
  space = space_under(if is_tunnel { tunnel() } else { lopsided() })
  bays = survey(space, racking)?.best_bays() else []
  expect pack(space, racking).racks.size == bays.sum(((bay, _)) => bay.rack_count())
}

test "under a farm's own hoop, every proposal is accepted and no other row does better" {
  set_time_limit(120s)
  var compared = 0
  for seed in 0..150 {
    design = farm_design(seed)
    shelter = work_out(design) else panic("each of its forms is tight enough")
    layout = shelter.layout
    bays = survey(layout.space, design.racking)?.best_bays() else []
    expect layout.racks.size == bays.sum(((bay, _)) => bay.rack_count())
    expect layout.aisles.size == bays.size

    // The slow way's work doubles with each rack that there's room for.
    if layout.racks.size > 5 { continue }
    for start in shelter.hoop.left_foot..-shelter.hoop.left_foot by 97 {
      expect best_by_trial(Layout(layout.space, design.racking), start, none) <= score_of(layout)
    }

    if layout.racks.size > 0 { compared += 1 }
  }

  expect compared >= 50
}
