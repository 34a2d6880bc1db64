// What goes on each line of the bending sheet's tables.
import fields { Fields }
import ../rules/hoop { Stretch }
import ../rules/layout { Rack }
import ../rules/order { Order, SawCut }
import ../rules/outline { Spot, are_apart, keeps_its_distance }
import ../rules/sections { Section, Split }
import ../rules/shelter { Shelter }
import ../words { color_number, rack_letter }

// The last three fields are blank for a straight. `bend` is its number in the picture, or else 0.
pub data PieceRow {
  name: Text,
  bend: Int,
  color: Int,
  from: Int,
  to: Int,
  length: Int,
  form: Int? = none,
  turn: Text = "",
  chord: Int? = none,
}

pub PieceRow is Fields

pub fn piece_rows(shelter: Shelter) -> List<PieceRow> {
  // There's a row for each of the plan's pieces, so the printed lengths add up to the pipe too.
  spec pieces = shelter.plan.pieces
  claim result.size == pieces.size
  claim every i, row in result {
    row.from == pieces[i].from
      and row.to == pieces[i].to
      and row.form == pieces[i].form
      and row.length == row.to - row.from
  }

  claim result.sum(row => row.length) == shelter.plan.pipe_length

  var rows = List<PieceRow>(), bends = 0
  for stretch in shelter.hoop.stretches {
    piece = stretch.piece
    color = color_number(piece.form, shelter.plan.forms)
    straight = PieceRow {
      name: "Straight",
      bend: 0,
      color,
      from: piece.from,
      to: piece.to,
      length: piece.length(),
    }

    if piece.form is none {
      rows.push(straight)
    } else {
      bends += 1
      rows.push(as_bend(straight, bends, stretch))
    }
  }

  rows
}

fn as_bend(row: PieceRow, bend: Int, stretch: Stretch) -> PieceRow {
  PieceRow {
    ..row,
    name: "Bend {bend}",
    bend,
    form: stretch.piece.form,
    turn: "{stretch.turn().to_degrees().to_fixed(1)}°",
    chord: stretch.chord().round().to_int(),
  }
}

// The rows for one section, measured from its end nearer the left foot. A straight is cut at a
// joint.
pub fn section_rows(shelter: Shelter, section: Section) -> List<PieceRow> {
  require shelter.build.order() is some(order) and order.split.sections.has(section)
  claim result.sum(row => row.length) == section.to - section.from
  claim every row in result {
    0 <= row.from and row.length == row.to - row.from and row.to <= section.to - section.from
  }

  // The harm: a bend that's printed in part, or at marks that aren't its own.
  claim every row in result {
    row.form is none or any piece in shelter.plan.pieces {
      piece.form == row.form
        and piece.from == section.from + row.from
        and piece.to == section.from + row.to
    }
  }

  var rows = List<PieceRow>()
  for i, row in piece_rows(shelter) {
    invariant rows.sum(it => it.length)
      == (if i == 0 { 0 } else { shelter.plan.pieces[i - 1].to }).clamp(section.from, section.to)
        - section.from

    from = max(row.from, section.from) - section.from
    to = min(row.to, section.to) - section.from
    if from < to { rows.push(PieceRow { ..row, from, to, length: to - from }) }
  }

  rows
}

// Some bought lengths that are cut alike. `offcut` is what's left of each, after the saw.
pub data CutRow { count: Int, cuts: Text, offcut: Int }

pub CutRow is Fields

pub fn cut_rows(order: Order) -> List<CutRow> {
  spec whole = order.split.stock.bought_length
  claim result.size == order.batches.size
  claim every i, row in result {
    row.count == order.batches[i].count
      and row.offcut >= 0
      and row.offcut == left_after(order.batches[i].cuts, whole, order.saw_cut)
  }

  order.batches.map(batch => CutRow {
    count: batch.count,
    cuts: describe_cuts(batch.cuts, order.split),
    offcut: offcut_after(batch.cuts, order.split.stock.bought_length, order.saw_cut),
  })
}

// The last cut may run off the end of the length.
fn offcut_after(cuts: [Int], whole: Int, saw_cut: SawCut) -> Int {
  proved require cuts.all(cut => cut > 0) and cuts.sum() + (cuts.size - 1) * saw_cut <= whole
  proved require whole >= 0
  claim result == left_after(cuts, whole, saw_cut)

  proof only_the_last_cut_runs_off(cuts, whole, saw_cut)
  max(0, whole - cuts.sum() - cuts.size * saw_cut)
}

// Saws the sections off one at a time. It's negative if any comes out short.
spec fn left_after(cuts: [Int], whole: Int, saw_cut: Int) -> Int {
  last = cuts.last() else return whole
  beyond = left_after(cuts[..cuts.size - 1], whole, saw_cut) - last
  if beyond < 0 { beyond } else { beyond - min(saw_cut, beyond) }
}

proof fn only_the_last_cut_runs_off(cuts: [Int], whole: Int, saw_cut: SawCut) {
  require cuts.all(cut => cut > 0) and cuts.sum() + (cuts.size - 1) * saw_cut <= whole
  require whole >= 0
  claim left_after(cuts, whole, saw_cut) == max(0, whole - cuts.sum() - cuts.size * saw_cut)

  if cuts.size > 0 {
    only_the_last_cut_runs_off(cuts[..cuts.size - 1], whole, saw_cut)
  }
}

// A line for each size, such as "2 × 1400 (section 1 or 3)".
fn describe_cuts(cuts: [Int], split: Split) -> Text {
  sizes = Set.of(cuts).keys()
  sizes
    .map(size => "{cuts.count(cut => cut == size)} × {size} (section {numbers_of(size, split)})")
    .join("\n")
}

fn numbers_of(size: Int, split: Split) -> Text {
  var numbers = List<Text>()
  for i, section in split.sections {
    if section.length() == size { numbers.push("{i + 1}") }
  }

  last = numbers.pop() else panic("an order only has the sizes of its sections")
  if numbers.is_empty() { last } else { "{numbers.join(", ")} or {last}" }
}

// A rack or an aisle, measured from the middle of the left foot. The last three are blank for an
// aisle.
pub data DeckRow {
  name: Text,
  from: Int,
  to: Int,
  tiers: Int? = none,
  height: Int? = none,
  clearance: Int? = none,
}

pub DeckRow is Fields

pub fn deck_rows(shelter: Shelter) -> List<DeckRow> {
  claim result.size == shelter.layout.racks.size + shelter.layout.aisles.size
  claim every rack in shelter.layout.racks {
    any row in result { is_row_for(row, rack, shelter) }
  }

  claim every aisle in shelter.layout.aisles {
    any row in result {
      is_at(row, aisle.left, aisle.right, shelter) and row.height is none
    }
  }

  claim every row in result {
    if row.height is not none {
      any rack in shelter.layout.racks { is_row_for(row, rack, shelter) }
    }
  }

  layout = shelter.layout
  foot = shelter.hoop.left_foot
  var rows =
    layout.aisles.map(it => DeckRow { name: "Aisle", from: it.left - foot, to: it.right - foot })

  for i, rack in layout.racks {
    rows.push(DeckRow {
      name: "Rack {rack_letter(i)}",
      from: rack.left - foot,
      to: rack.right - foot,
      tiers: rack.tiers,
      height: rack.top,
      clearance: layout.space.clearance_of(rack),
    })
  }

  rows.sorted_by(row => row.from)
}

// Whether a row's places, taped from where the outline starts, are exactly these.
spec fn is_at(row: DeckRow, left: Int, right: Int, shelter: Shelter) -> Bool {
  spec foot = shelter.layout.space.outline.spots[0]
  foot.x + row.from * 1000 == left * 1000 and foot.x + row.to * 1000 == right * 1000
}

spec fn is_row_for(row: DeckRow, rack: Rack, shelter: Shelter) -> Bool {
  is_at(row, rack.left, rack.right, shelter)
    and row.height == rack.top
    and row.tiers == rack.tiers
    and row.clearance is some(clearance)
    and shelter.layout.space.has_margin(rack.left, rack.right, rack.top, clearance)
    and not shelter.layout.space.has_margin(rack.left, rack.right, rack.top, clearance + 1)
    and clearance >= shelter.layout.racking.margin
}

// The harm: a grower tapes a rack's place from the left foot, as the sheet says, and finds that a
// top corner is nearer to the pipe than the printed clearance, or than their margin.
pub proof fn a_printed_rack_has_its_clearance(
  shelter: Shelter,
  row: DeckRow,
  corner: Spot,
  other: Spot,
) {
  spec space = shelter.layout.space
  spec foot = space.outline.spots[0]

  require deck_rows(shelter).has(row) and space.outline.leaves_out(other)
  require corner.x == foot.x + row.from * 1000 or corner.x == foot.x + row.to * 1000
  require row.height is some(height) and corner.y == foot.y + height * 1000

  claim not space.outline.leaves_out(corner)
  claim row.clearance is some(clearance)
    and clearance >= shelter.layout.racking.margin
    and are_apart(corner, other, clearance * 1000 + space.diameter * 500)

  keeps_its_distance(
    space.outline,
    corner,
    (row.clearance else 0) * 1000 + space.diameter * 500,
    other,
  )
}
