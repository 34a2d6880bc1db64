// A house that's 80 wide, with walls of 20, and rafters of 50 that meet 50 above the floor.
fn house() -> Outline {
  Outline([(-40, 0), (-40, 20), (0, 50), (40, 20), (40, 0)].map(((x, y)) => Spot { x, y }))
}

test "a gap is measured square to the pipe, and not straight up" {
  spot = Spot { x: 0, y: 40 }
  expect house().gap_at(spot) == 8
  expect house().clears(spot, 8) and not house().clears(spot, 9)
}

test "a spot outside doesn't clear, however far away it is" {
  expect not house().clears(Spot { x: 0, y: 500 }, 1)
  expect not house().clears(Spot { x: -500, y: 0 }, 1)
}

test "the room at a height narrows to nothing" {
  expect house().room_at(10, 8) == (-32, 32)
  expect house().room_at(25, 8) == (-20, 20)
  expect house().room_at(40, 8) == (0, 0)
  expect house().room_at(41, 8) is none
}

test "the room at a height is just the spots that clear" (x: i8, y: u8, gap: u8) {
  spot = Spot { x: Int(x) / 2, y: Int(y) / 4 }
  room = house().room_at(spot.y, Int(gap) / 16)
  is_in_room = room is some((left, right)) and left <= spot.x <= right
  expect is_in_room == house().clears(spot, Int(gap) / 16)
}
