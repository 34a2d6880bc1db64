import ./samples { Dials }
import ./shape { Preset }

test "the round preset is half a circle" {
  sketch = Sketch(Preset.round.shape(), 6283)
  expect sketch.width.is_near(4000.0, 1.0) and sketch.height.is_near(2000.0, 1.0)
  expect sketch.poses.all(pose => pose.at.length().is_near(2000.0, 1.0))
}

test "every sketch is as long as its pipe, and stands on the deck" (
  dials: Dials,
  pipe: PipeLength,
) {
  sketch = Sketch(dials.shape(), pipe)
  expect length_of(sketch.poses).is_near(F64(pipe), 1e-6)
  expect sketch.place_of(:left_foot) == Point { x: -sketch.width / 2.0 }
  expect sketch.place_of(:right_foot) == Point { x: sketch.width / 2.0 }
  expect sketch.place_of(:peak).y == sketch.height
}

test "no sketch has a dent, or a foot that tucks under" (dials: Dials) {
  poses = Sketch(dials.shape(), 6000).poses
  expect poses.all(pose => pose.heading.abs() <= pi / 2.0 + 1e-9)
  for i in 1..poses.size { expect poses[i].heading <= poses[i - 1].heading + 1e-9 }
}

test "evening out any shape makes it symmetric" (dials: Dials) {
  expect dials.shape().mirrored().is_symmetric()
}
