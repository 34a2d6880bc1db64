// How lengths and forms are shown, so that every part of the page agrees.
import ./rules/plan { Plan, Radius }
import ./rules/sections { Stock }
import ./rules/zones { shortest_that_joins }

pub fn millimeters(length: Int) -> Text { "{length.with_commas()} mm" }

pub fn meters(mm: F64) -> Text { "{(mm / 1000.0).to_fixed(2)} m" }

// The number of a form's color in style.css. A straight has 0.
pub fn color_number(form: Radius?, forms: [Radius]) -> Int {
  1 + (forms.find(form else return 0) else panic("a plan only uses its own forms"))
}

// Racks are lettered from the left, since the numbers are for bends. After Z comes AA.
pub fn rack_letter(index: Int) -> Text { "{Char(u8(65 + index % 26))}".repeat(index / 26 + 1) }

pub fn why_no_joints(plan: Plan, stock: Stock) -> Text {
  enough = millimeters(shortest_that_joins(plan.pieces, stock))
  "No way was found to join this hoop from lengths of {millimeters(stock.bought_length)}, so there are no marks and no order. The picture and the figures show it in one piece. Buy lengths of {enough} or more, or try a tighter form, more bends or a shorter sleeve."
}
