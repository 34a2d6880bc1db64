import ./geometry { direction }
import ./samples { Dials, farm_design }
import ./shape { Preset }
import ./sketch { length_of }

// The half circle that this starts from is 4,000 mm wide and 2,000 mm high.
fn after_pulling(handle: Handle, x: F64, y: F64, is_mirrored: Bool = true) -> Sketch {
  Sketch(pulled(Preset.round.shape(), 6283, Pull { handle, to: Point { x, y }, is_mirrored }), 6283)
}

fn is_at(sketch: Sketch, handle: Handle, x: F64, y: F64) -> Bool {
  (sketch.place_of(handle) - Point { x, y }).length() < 1.0
}

test "spreading a foot lowers the peak" {
  sketch = after_pulling(:left_foot, -2400.0, 300.0)
  expect is_at(sketch, :left_foot, -2400.0, 0.0) and is_at(sketch, :right_foot, 2400.0, 0.0)

  // Half an ellipse of that width and length is 1,555 high. The sketch has the same shoulders, but
  // its legs slope a little, which leaves it some pipe to go higher.
  expect 1555.0 < sketch.height < 1600.0
}

test "raising the peak draws the feet in" {
  sketch = after_pulling(:peak, 500.0, 2400.0)
  expect is_at(sketch, :peak, 0.0, 2400.0) and sketch.width.is_near(3110.0, 20.0)
}

test "a fuller shoulder is paid for by the peak, and the feet stay put" {
  sketch = after_pulling(:right_shoulder, 1700.0, 1300.0)
  expect is_at(sketch, :right_shoulder, 1700.0, 1300.0)
  expect is_at(sketch, :left_shoulder, -1700.0, 1300.0)
  expect is_at(sketch, :right_foot, 2000.0, 0.0) and sketch.height < 1900.0
}

test "with the mirror off, the peak can lean and one shoulder can move alone" {
  expect is_at(after_pulling(:peak, 500.0, 2100.0, is_mirrored: false), :peak, 500.0, 2100.0)

  sketch = after_pulling(:left_shoulder, -1700.0, 1300.0, is_mirrored: false)
  expect is_at(sketch, :left_shoulder, -1700.0, 1300.0)
  expect sketch.place_of(:right_shoulder).x.is_near(1414.0, 1.0)
}

test "a handle that's pulled to where it is changes nothing" (preset: Preset, handle: Handle) {
  before = Sketch(preset.shape(), 7500)
  pull = Pull { handle, to: before.place_of(handle), is_mirrored: false }
  after = Sketch(pulled(preset.shape(), 7500, pull), 7500)
  expect Handle.all.all(it => (after.place_of(it) - before.place_of(it)).length() < 0.01)
}

test "a pull either moves its handle, or leaves exactly the shape that there was" (
  dials: Dials,
  pipe: PipeLength,
  handle: Handle,
  is_mirrored: Bool,
) {
  shape = if is_mirrored { dials.shape().mirrored() } else { dials.shape() }
  from = Sketch(shape, pipe).place_of(handle)
  for (x, y) in [(0.0, 0.0), (10.0, 0.0), (-10.0, 0.0), (0.0, 10.0), (0.0, -10.0)] {
    after = pulled(shape, pipe, Pull { handle, to: from + Point { x, y }, is_mirrored })
    expect after == shape or (Sketch(after, pipe).place_of(handle) - from).length() > 0.001
  }
}

test "no pull, however wild, changes the length or breaks the mirror" (
  dials: Dials,
  handle: Handle,
  x: i16,
  y: i16,
  is_mirrored: Bool,
) {
  shape = if is_mirrored { dials.shape().mirrored() } else { dials.shape() }
  after = pulled(shape, 6000, Pull { handle, to: Point { x: F64(x), y: F64(y) }, is_mirrored })
  expect length_of(Sketch(after, 6000).poses).is_near(6000.0, 1e-6)
  expect after.is_symmetric() or not is_mirrored
}

// Steps of each size, from an arrow key's to one that's far off the picture, in eight directions.
fn steps_of_every_kind() -> List<Point> {
  [10.0, 100.0, 1000.0, 30_000.0].flat_map(
    size => List.filled_by(8, i => direction(F64(45 * i).to_radians()) * size)
  )
}

test "no pull of a shoulder changes the sketch's width" (
  dials: Dials,
  pipe: PipeLength,
  is_left: Bool,
  is_mirrored: Bool,
) {
  shape = if is_mirrored { dials.shape().mirrored() } else { dials.shape() }
  handle = if is_left { Handle.left_shoulder } else { Handle.right_shoulder }
  before = Sketch(shape, pipe)
  for step in steps_of_every_kind() {
    after = pulled(shape, pipe, Pull { handle, to: before.place_of(handle) + step, is_mirrored })
    expect Sketch(after, pipe).width.is_near(before.width, 0.001)
  }
}

test "a shoulder that's pulled too far goes toward the pointer until the peak is at its limit" (
  is_left: Bool,
  is_mirrored: Bool,
) {
  (rise, outward, limit) = each((0.23, 1000.0, lowest_rise), (1.09, -1000.0, highest_rise))
  shape = Shape { ..Preset.round.shape(), rise }
  handle = if is_left { Handle.left_shoulder } else { Handle.right_shoulder }
  from = Sketch(shape, 8000).place_of(handle)
  step = Point { x: if is_left { -outward } else { outward } }
  after = pulled(shape, 8000, Pull { handle, to: from + step, is_mirrored })
  moved = Sketch(after, 8000).place_of(handle) - from
  expect after.rise.is_near(limit, 1e-6)
  expect 0.01 < moved.x / step.x < 0.99 and moved.y.is_near(0.0, 0.01)

  // Pulling on isn't a step for Undo.
  expect pulled(after, 8000, Pull { handle, to: from + step, is_mirrored }) == after
}

// Each move of a drag starts again from the first shape, so giving up would be a jump back to it.
test "a dragged shoulder that has moved doesn't jump back as the pointer goes on" {
  set_time_limit(120s)
  farm = farm_design(each(0..100))
  from = Sketch(farm.shape, farm.pipe_length).place_of(:left_shoulder)
  for degrees in 0..360 by 30 {
    var moved = 0.0
    for distance in [30.0, 100.0, 300.0, 600.0, 1000.0, 2000.0, 4000.0, 8000.0] {
      to = from + direction(F64(degrees).to_radians()) * distance
      pull = Pull { handle: :left_shoulder, to, is_mirrored: farm.is_mirrored }
      after = pulled(farm.shape, farm.pipe_length, pull)
      expect moved < 1.0 or after != farm.shape
      moved = (Sketch(after, farm.pipe_length).place_of(:left_shoulder) - from).length()
    }
  }
}
