// What goes on each line of the bending sheet's two tables.
import fields { Fields }
import ../rules/hoop { Stretch }
import ../rules/shelter { Shelter }
import ../words { color_number, rack_letter }

// The last three fields are blank for a straight. `bend` is its number in the picture, or else 0.
pub data PieceRow {
  name: Text,
  bend: Int,
  color: Int,
  from: Int,
  to: Int,
  length: Int,
  form: Int? = none,
  turn: Text = "",
  chord: Int? = none,
}

pub PieceRow is Fields

pub fn piece_rows(shelter: Shelter) -> List<PieceRow> {
  var rows = List<PieceRow>(), bends = 0
  for stretch in shelter.hoop.stretches {
    piece = stretch.piece
    color = color_number(piece.form, shelter.plan.forms)
    straight = PieceRow {
      name: "Straight",
      bend: 0,
      color,
      from: piece.from,
      to: piece.to,
      length: piece.length(),
    }

    if piece.form is none {
      rows.push(straight)
    } else {
      bends += 1
      rows.push(as_bend(straight, bends, stretch))
    }
  }

  rows
}

fn as_bend(row: PieceRow, bend: Int, stretch: Stretch) -> PieceRow {
  PieceRow {
    ..row,
    name: "Bend {bend}",
    bend,
    form: stretch.piece.form,
    turn: "{stretch.turn().to_degrees().to_fixed(1)}°",
    chord: stretch.chord().round().to_int(),
  }
}

// A rack or an aisle, measured from the middle of the left foot. The last three are blank for an
// aisle.
pub data DeckRow {
  name: Text,
  from: Int,
  to: Int,
  tiers: Int? = none,
  height: Int? = none,
  clearance: Int? = none,
}

pub DeckRow is Fields

pub fn deck_rows(shelter: Shelter) -> List<DeckRow> {
  layout = shelter.layout
  foot = shelter.hoop.left_foot
  var rows =
    layout.aisles.map(it => DeckRow { name: "Aisle", from: it.left - foot, to: it.right - foot })

  for i, rack in layout.racks {
    rows.push(DeckRow {
      name: "Rack {rack_letter(i)}",
      from: rack.left - foot,
      to: rack.right - foot,
      tiers: rack.tiers,
      height: rack.top,
      clearance: layout.space.clearance_of(rack),
    })
  }

  rows.sorted_by(row => row.from)
}
