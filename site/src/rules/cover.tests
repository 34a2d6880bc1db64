import ./samples { lopsided, tunnel }

test "a cover down to the deck is the whole outside of the pipe, and two hems" {
  // The outside of a half turn is longer than its middle by pi × 20, or 62.8 mm.
  cover = cover_for(Hoop(tunnel()), 40, Covering { opening: 0, hem: 150 })
  expect cover == Cover { from: 0, to: 7325, width: 7325 + 63 + 300 }
}

test "open sides are measured straight up, so a sloping leg loses more film" {
  cover = cover_for(Hoop(lopsided()), 40, Covering { opening: 1200, hem: 0 })
  expect cover == Cover { from: 1500, to: 4903, width: 3403 + 32 }
}

test "there's no cover if the sides are open all the way up" {
  expect cover_for(Hoop(tunnel()), 40, Covering { opening: 2700 }) is none
}
