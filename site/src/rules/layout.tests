import ./hoop { Hoop }
import ./samples { tunnel }

// The tunnel's wall is 1,675 mm from the center of its circle, which is at (0, 1000).
fn with_aisle(left: Int, racking: Racking = Racking {}) -> Layout {
  var layout = Layout(Space { outline: Hoop(tunnel()).outline(), diameter: 40 }, racking)
  expect layout.add_aisle(left)
  layout
}

test "a rack is counted only if its top corner has the whole margin" {
  // A corner at (1325, 1850) is 1,574.2 from the center, and one at (1326, 1850) is 1,575.05.
  var layout = with_aisle(125)
  expect layout.add_rack(725, 4)
  expect layout.space.clearance_of(layout.racks[0]) == 100

  layout = with_aisle(126)
  expect not layout.add_rack(726, 4)
  expect layout.add_rack(726, 3)
}

test "the left corner counts as much as the right" {
  var layout = with_aisle(-726)
  expect not layout.add_rack(-1326, 4)
  expect layout.add_rack(-1326, 3) and layout.add_rack(-126, 5)
  expect layout.tier_count() == 8
}

test "a rack needs an aisle, a place of its own, and enough tiers" {
  var layout = with_aisle(-300)
  expect not layout.add_rack(301, 3)
  expect not layout.add_rack(0, 3)
  expect not layout.add_rack(300, 1)
  expect layout.add_rack(300, 3)
  expect not layout.add_rack(300, 3)
  expect not layout.add_aisle(500)
}

test "an aisle needs headroom over its middle 300 mm" {
  // At a height of 2,005 mm, the wall is 1,340 mm from the middle.
  var layout = with_aisle(889, racking: Racking { headroom: 2005 })
  expect not layout.add_aisle(891) and not layout.add_aisle(-1491)
}

test "an aisle stays between the feet" {
  var layout = with_aisle(1074, racking: Racking { headroom: 500 })
  expect not layout.add_aisle(1076) and not layout.add_aisle(-1676)
}
