import ../rules/cover { Covering }
import ../rules/design { BendLimit, Design, Forms }
import ../rules/geometry { Point }
import ../rules/layout { Diameter, Racking }
import ../rules/order { SawCut }
import ../rules/plan { PipeLength }
import ../rules/samples { Dials, farm_design, sectioned_design, tunnel }
import ../rules/sections { BoughtLength, HoopCount, Sleeve }
import ../rules/shelter { work_out }
import ../rules/slow_joints { offcut_by_hand }
import ./by_hand {
  Place, Printed, bent_by_hand, expect_a_true_cover, expect_true_marks, expect_true_places,
}

fn tunnel_shelter() -> Shelter {
  Shelter(tunnel(), 40, Racking { rack_width: 500, aisle_width: 500 }, Covering {})
}

test "a bend's row has its marks, its form, its turn and its chord" {
  expect piece_rows(tunnel_shelter()) == [
    PieceRow { name: "Straight", bend: 0, color: 0, from: 0, to: 1000, length: 1000 },
    PieceRow {
      name: "Bend 1",
      bend: 1,
      color: 1,
      from: 1000,
      to: 6325,
      length: 5325,
      form: 1695,
      turn: "180.0°",
      chord: 3390,
    },
    PieceRow { name: "Straight", bend: 0, color: 0, from: 6325, to: 7325, length: 1000 },
  ]
}

test "racks and aisles are listed in order, from the left foot" {
  // The pipe's wall is 1,675 from (0, 1000). The corners are 1,566.05 and 1,346.3 from there.
  expect deck_rows(tunnel_shelter())[..3] == [
    DeckRow { name: "Rack A", from: 195, to: 695, tiers: 3, height: 1450, clearance: 108 },
    DeckRow { name: "Aisle", from: 695, to: 1195 },
    DeckRow { name: "Rack B", from: 1195, to: 1695, tiers: 5, height: 2250, clearance: 328 },
  ]
}

// With a pipe of 6,500 mm, Rack B was once printed with a clearance of 100 where it had 99.87.
test "a rack has its margin at the printed place, though half the span isn't a whole number" {
  shelter = work_out(Design { pipe_length: each(6490..=6510) }) else panic("there's no plan")
  foot = shelter.hoop.pose_at(0.0).at
  for row in deck_rows(shelter) {
    (some(top), some(clearance)) = (row.height, row.clearance) else continue
    for x in [row.from, row.to] {
      to_wall = shelter.hoop.distance_to(foot + Point { x: F64(x), y: F64(top) }) - 16.0
      expect clearance >= 100 and to_wall >= F64(clearance) - 0.002
    }
  }
}

// Bends a pipe by the design's rows, and checks the rest of the sheet. Returns how many racks it
// has.
fn racks_checked_by_hand(design: Design) -> Int {
  shelter = work_out(design) else {
    expect design.forms.all(form => 2 * form >= design.pipe_length)
    return 0
  }

  bent = bent_by_hand(pieces_end_to_end(shelter, design))
  expect_true_marks(bent, design)
  expect shelter.hoop.span.is_near(bent.span(), 0.005)
  expect shelter.hoop.peak().y.is_near(bent.height(), 0.005)
  places = deck_rows(shelter).map(as_place)
  expect_true_places(bent, places, design)
  expect_a_true_cover(
    bent,
    shelter.cover.map(it => (F64(it.from), F64(it.to), F64(it.width))),
    design,
  )
  places.count(place => place.rack is not none)
}

// Lays the sections' rows end to end, and checks the joints and the order against them.
fn pieces_end_to_end(shelter: Shelter, design: Design) -> List<Printed> {
  order = shelter.build.order() else return piece_rows(shelter).map(as_printed)
  tables = order.split.sections.map(section => section_rows(shelter, section))
  var pieces = List<Printed>(), lengths = List<Int>()
  for i, rows in tables {
    (first, last) = (rows[0], rows[rows.size - 1])
    expect i == 0 or (first.form is none and 2 * first.length >= design.sleeve)
    expect i == tables.size - 1 or (last.form is none and 2 * last.length >= design.sleeve)
    start = lengths.sum()
    pieces += rows.map(row => as_printed(PieceRow {
      ..row,
      from: start + row.from,
      to: start + row.to,
    }))

    lengths.push(last.to)
  }

  expect tables.flat_map(rows => rows.filter(row => row.bend > 0).map(row => row.bend))
    == List.filled_by(shelter.plan.bend_count(), i => i + 1)
  expect_a_true_order(cut_rows(order), lengths, design)
  pieces
}

// Goes by the printed words, such as "2 × 1400 (section 1 or 3)".
fn expect_a_true_order(rows: [CutRow], lengths: [Int], design: Design) {
  var cut = List<Int>()
  for row in rows {
    var sawn = List<Int>()
    for line in row.cuts.lines() {
      numbers =
        line.replace(")", "").replace(",", "").words().list().filter_map(word => word.to_int())
      (times, size) = (numbers[0], numbers[1])
      expect numbers[2..]
        == List.filled_by(lengths.size, i => i + 1).filter(it => lengths[it - 1] == size)
      cut.grow_by(row.count * times, size)
      sawn.grow_by(times, size)
    }

    bought = design.bought_length else panic("there's an order with no bought length")
    expect row.offcut == offcut_by_hand(bought, sawn, design.saw_cut)
  }

  expect lengths.all(length => length >= 500)
  expect cut.sorted() == lengths.flat_map(length => List.filled(design.hoops, length)).sorted()
  expect Set.of(rows.map(row => row.cuts)).size == rows.size
}

fn as_printed(row: PieceRow) -> Printed {
  Printed {
    from: F64(row.from),
    to: F64(row.to),
    length: F64(row.length),
    radius: F64(row.form else 0),
    degrees: row.turn.replace("°", "").to_float() else 0.0,
    chord: F64(row.chord else 0),
  }
}

fn as_place(row: DeckRow) -> Place {
  rack = row.tiers.map(tiers => (F64(tiers), F64(row.height else -1), F64(row.clearance else -1)))
  Place { from: F64(row.from), to: F64(row.to), rack }
}

test "a pipe that's bent by the rows of any design has the racks and the cover that they give" (
  dials: Dials,
  pipe_length: PipeLength,
  pipe_diameter: Diameter,
  forms: Forms,
  most_bends: BendLimit,
  racking: Racking,
  covering: Covering,
  bought: (BoughtLength?, Sleeve, HoopCount, SawCut),
) {
  _ = racks_checked_by_hand(Design {
    shape: dials.shape(),
    is_mirrored: false,
    pipe_length,
    pipe_diameter,
    bought_length: bought.0,
    sleeve: bought.1,
    hoops: bought.2,
    saw_cut: bought.3,
    forms,
    most_bends,
    racking,
    covering,
  })
}

// Generated values lean toward their limits, where few racks fit. These are spread evenly.
test "a pipe that's bent by the rows of each of 400 farms has the racks and the cover that they give" {
  set_time_limit(120s)
  racks = List.filled_by(400, seed => racks_checked_by_hand(farm_design(seed)))
  expect racks.count(count => count > 0) > 200 and racks.sum() > 1000
}

test "a hoop that's joined by its rows has their racks and cover, and the order gives just its sections" {
  set_time_limit(120s)
  has_saw = each(false, true)
  racks = List.filled_by(300, seed => {
    saw_cut = if has_saw { 1 + seed % 10 } else { 0 }
    racks_checked_by_hand(Design { ..sectioned_design(seed), saw_cut })
  })

  expect racks.count(count => count > 0) > 150
}
