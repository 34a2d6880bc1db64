import ./geometry { Point }
import ./layout { Diameter, Racking }
import ./samples { Dials, farm_design, sectioned_design }
import ./sketch { Sketch }

// This measures to the true arcs, in floats, and so shares nothing with the outline's check.
test "every counted rack is under the bent pipe, with its margin" (
  dials: Dials,
  extra: u8,
  pipe_diameter: Diameter,
  racking: Racking,
) {
  pipe_length = 6000 + 35 * Int(extra)
  design = Design { shape: dials.shape(), is_mirrored: false, pipe_length, pipe_diameter, racking }
  shelter = work_out(design) else panic("the usual forms can make any shape")
  for rack in shelter.layout.racks {
    corners = [rack.left, rack.right].map(x => Point { x: F64(x), y: F64(rack.top) })
    to_middle = corners.map(corner => shelter.hoop.distance_to(corner)).min() else 0.0
    to_wall = to_middle - F64(pipe_diameter) / 2.0
    expect to_wall >= F64(racking.margin) - 0.002
    expect -0.002 <= to_wall - F64(shelter.layout.space.clearance_of(rack)) < 1.5

    (rises, falls) = shelter.hoop.part_above(F64(rack.top)) else panic("it's above the peak")
    expect shelter.hoop.pose_at(rises).at.x < F64(rack.left)
    expect F64(rack.right) < shelter.hoop.pose_at(falls).at.x
  }
}

test "the first design has racks in it, and a cover" {
  shelter = work_out(Design {}) else panic("there's no plan")
  expect shelter.layout.racks.size >= 3 and shelter.cover is not none
}

// How far the worst of `points` is from the nearest of `others`.
fn worst_gap(points: [Point], others: [Point]) -> F64 {
  points.filter_map(point => others.map(other => (other - point).length()).min()).max()
    else panic("there are no points")
}

test "neither the pipe nor the sketch is anywhere farther from the other than the stray" {
  set_time_limit(120s)
  design = farm_design(each(0..60))
  shelter = work_out(design) else return
  sketch = Sketch(design.shape, design.pipe_length)

  // Both lines are cut into 768 steps, and the nearest place can be halfway along the longest.
  pipe = List.filled_by(769, i => shelter.hoop.pose_at(F64(i * design.pipe_length) / 768.0).at)
  drawn = List.filled_by(769, i => {
    (from, to) = (sketch.poses[i / 8].at, sketch.poses[i.ceil_div(8)].at)
    from + (to - from) * (F64(i % 8) / 8.0)
  })

  longest = List.filled_by(768, i => (drawn[i + 1] - drawn[i]).length()).max() else 0.0
  farthest = max(worst_gap(pipe, drawn), worst_gap(drawn, pipe))
  stray = shelter.hoop.stray_from(sketch)
  expect stray <= farthest + 0.25 and farthest <= stray + longest / 2.0
}

test "marks that can be joined stay as they are, with their racks and their cover" {
  whole = work_out(Design {}) else panic("there's no plan")
  joined = work_out(Design { bought_length: 6000 }) else panic("there's no plan")
  expect joined.plan == whole.plan and joined.layout == whole.layout and joined.cover == whole.cover
  expect whole.build is :one_piece and joined.build.order()?.length_count() == 15
}

test "a saw cut changes no bend, rack or cover, and no number of sections" {
  set_time_limit(120s)
  seed = each(0..100)
  design = sectioned_design(seed)
  before = work_out(design) else panic("there's no plan")
  after = work_out(Design { ..design, saw_cut: 1 + seed % 10 }) else panic("there's no plan")
  expect after.plan == before.plan and after.layout == before.layout and after.cover == before.cover
  expect after.build.order()?.sleeve_count() == before.build.order()?.sleeve_count()
}
