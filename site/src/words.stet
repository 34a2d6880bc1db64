// How lengths and forms are shown, so that every part of the page agrees.
import ./rules/plan { Radius }

pub fn millimeters(length: Int) -> Text { "{length.with_commas()} mm" }

pub fn meters(mm: F64) -> Text { "{(mm / 1000.0).to_fixed(2)} m" }

// The number of a form's color in style.css. A straight has 0.
pub fn color_number(form: Radius?, forms: [Radius]) -> Int {
  1 + (forms.find(form else return 0) else panic("a plan only uses its own forms"))
}

// Racks are lettered from the left, since the numbers are for bends. After Z comes AA.
pub fn rack_letter(index: Int) -> Text { "{Char(u8(65 + index % 26))}".repeat(index / 26 + 1) }
