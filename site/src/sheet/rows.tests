import ../rules/cover { Covering }
import ../rules/design { Design }
import ../rules/geometry { Point }
import ../rules/layout { Racking }
import ../rules/samples { tunnel }
import ../rules/shelter { work_out }

fn tunnel_shelter() -> Shelter {
  Shelter(tunnel(), 40, Racking { rack_width: 500, aisle_width: 500 }, Covering {})
}

test "a bend's row has its marks, its form, its turn and its chord" {
  expect piece_rows(tunnel_shelter()) == [
    PieceRow { name: "Straight", bend: 0, color: 0, from: 0, to: 1000, length: 1000 },
    PieceRow {
      name: "Bend 1",
      bend: 1,
      color: 1,
      from: 1000,
      to: 6325,
      length: 5325,
      form: 1695,
      turn: "180.0°",
      chord: 3390,
    },
    PieceRow { name: "Straight", bend: 0, color: 0, from: 6325, to: 7325, length: 1000 },
  ]
}

test "racks and aisles are listed in order, from the left foot" {
  // The pipe's wall is 1,675 from (0, 1000). The corners are 1,566.05 and 1,346.3 from there.
  expect deck_rows(tunnel_shelter())[..3] == [
    DeckRow { name: "Rack A", from: 195, to: 695, tiers: 3, height: 1450, clearance: 108 },
    DeckRow { name: "Aisle", from: 695, to: 1195 },
    DeckRow { name: "Rack B", from: 1195, to: 1695, tiers: 5, height: 2250, clearance: 328 },
  ]
}

// With a pipe of 6,500 mm, Rack B was once printed with a clearance of 100 where it had 99.87.
test "a rack has its margin at the printed place, though half the span isn't a whole number" {
  shelter = work_out(Design { pipe_length: each(6490..=6510) }) else panic("there's no plan")
  foot = shelter.hoop.pose_at(0.0).at
  for row in deck_rows(shelter) {
    (some(top), some(clearance)) = (row.height, row.clearance) else continue
    for x in [row.from, row.to] {
      to_wall = shelter.hoop.distance_to(foot + Point { x: F64(x), y: F64(top) }) - 16.0
      expect clearance >= 100 and to_wall >= F64(clearance) - 0.002
    }
  }
}
