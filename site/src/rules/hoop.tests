import ./samples { lopsided, tunnel }

fn is_at(point: Point, x: F64, y: F64) -> Bool { (point - Point { x, y }).length() < 0.01 }

test "a tunnel is as wide as its circle, and as high as its wall and radius" {
  hoop = Hoop(tunnel())
  expect hoop.span.is_near(3390.0, 0.01)
  expect is_at(hoop.peak(), 0.0, 2695.0)
  expect is_at(hoop.pose_at(1000.0).at, -1695.0, 1000.0)
  expect hoop.stretches[1].turn().to_degrees().is_near(180.0, 0.001)
  expect hoop.stretches[1].chord().is_near(3390.0, 0.01)
}

test "a lopsided hoop is stood on both of its feet" {
  hoop = Hoop(lopsided())
  expect is_at(hoop.pose_at(0.0).at, -2500.0, 0.0)
  expect is_at(hoop.pose_at(6903.0).at, 2500.0, 0.0)

  // The corner is at (-700, 2400). The arc's center is 226 × (0.2, -1.4) from there.
  expect is_at(hoop.peak(), -654.8, 2309.6)
}

test "the part above a height is measured along the pipe" {
  hoop = Hoop(lopsided())
  (rises, falls) = hoop.part_above(1200.0) else panic("the hoop is higher than that")
  expect rises.is_near(1500.0, 0.01) and falls.is_near(4903.0, 0.01)
  expect hoop.part_above(2310.0) is none
}

test "the outline is never outside the pipe, and at most a quarter of a millimeter inside it" {
  gap = Hoop(tunnel()).outline().gap_at(Spot { x: 0, y: 1_000_000 })
  expect 1_694_750 <= gap <= 1_695_000
}

test "a distance is to the nearest part of the pipe, whether it's an arc, a straight or an end" {
  hoop = Hoop(tunnel())
  expect hoop.distance_to(Point { x: 600.0, y: 1800.0 }).is_near(695.0, 0.01)
  expect hoop.distance_to(Point { x: -1800.0, y: 500.0 }).is_near(105.0, 0.01)
  expect hoop.distance_to(Point { x: 1665.0, y: -40.0 }).is_near(50.0, 0.01)
}

test "a pipe goes from straight to the finished hoop as it's bent" {
  expect partly_bent(lopsided(), 0).span.is_near(6903.0, 0.01)
  expect 5000.0 < partly_bent(lopsided(), 2950).span < 6903.0
  expect partly_bent(lopsided(), 3129) == Hoop(lopsided())
}

test "the flat part of an arc is its radius times the angle" {
  expect Hoop(tunnel()).length_flatter_than(0.1).is_near(339.0, 0.01)
}
