// Steps and questions that the page tests share.
import test_tabs { BrowserTab, css, open_tab }

pub const scene = "#scene"

// The span and the height, as the picture gives them.
pub fn size_shown(tab: BrowserTab) -> List<Text> { tab.texts(css(".dimension text")) }

// The racks, the tiers, the bends and the cover width.
pub fn figures(tab: BrowserTab) -> List<Text> { tab.texts(css(".figure .value")) }

pub fn number_in(text: Str) -> F64 {
  (number, _) = text.cut(' ')
  number.replace(",", "").to_float() else panic("{text} doesn't begin with a number")
}

// How far apart the sheet says that the finished feet are.
pub fn feet_apart(tab: BrowserTab) -> F64 {
  (_, rest) = tab.texts(css("#pieces"))[0].cut_text("The finished feet are ")
  number_in(rest else panic("the sheet doesn't give the feet"))
}

// How far the page says that the pipe is from the sketch.
pub fn stray_shown(tab: BrowserTab) -> F64 {
  number_in(tab.texts(css(".figure .note"))[2].replace("within ", ""))
}

// The numbers in one of the picture's paths, which are in millimeters.
pub fn path_numbers(tab: BrowserTab, selector: Str) -> List<F64> {
  path = tab.attribute(css(selector), "d") else panic("{selector} isn't a path")
  path.words().list().filter_map(word => word.to_float())
}

pub fn sketch_points(tab: BrowserTab) -> List<(F64, F64)> {
  path_numbers(tab, ".sketch").chunks(2).map(pair => (pair[0], pair[1]))
}

pub fn sketch_length(tab: BrowserTab) -> F64 {
  points = sketch_points(tab)
  List
    .filled_by(
      points.size - 1,
      i => (points[i + 1].0 - points[i].0).hypot(points[i + 1].1 - points[i].1),
    )
    .sum()
}

// Moves the pointer to a place given in millimeters, in the picture of a pipe of this length.
pub fn point_to(tab: BrowserTab, x: F64, y: F64, pipe: F64 = 8000.0) {
  tab.point_at(css(scene), 500.0 + x * 980.0 / pipe, 484.0 - y * 980.0 / pipe)
}

pub fn take_hold_of(tab: BrowserTab, handle: Str) {
  tab.hover(handle)
  tab.pointer_down()
}

pub fn pull(tab: BrowserTab, handle: Str, x: F64, y: F64) {
  take_hold_of(tab, handle)
  point_to(tab, x, y)
  tab.pointer_up()
}

// The cells of each row of one of the sheet's tables. A blank cell is left out.
pub fn table_rows(tab: BrowserTab, table: Str) -> List<List<Text>> {
  tab.texts(css("#{table} tbody tr")).map(row => row.words().list().map(word => Text(word)))
}

// A row of the sheet's marks. Only a bend has a number, a radius, a turn and a chord.
pub data PieceShown {
  from: Int,
  to: Int,
  length: Int,
  number: Int = 0,
  radius: Int = 0,
  turn: Text = "",
  chord: Int = 0,
}

fn whole_number(cell: Str) -> Int { cell.to_int() else panic("{cell} isn't a whole number") }

// The rows of the hoop, or of each section in turn.
pub fn pieces_shown(tab: BrowserTab) -> List<PieceShown> {
  table_rows(tab, "pieces").map(cells => match cells {
    ["Straight", from, to, length] => PieceShown {
      from: whole_number(from),
      to: whole_number(to),
      length: whole_number(length),
    }
    ["Bend", number, from, to, length, radius, turn, chord] => PieceShown {
      from: whole_number(from),
      to: whole_number(to),
      length: whole_number(length),
      number: whole_number(number),
      radius: whole_number(radius),
      turn,
      chord: whole_number(chord),
    }
    else => panic("this row is neither a straight nor a bend: {cells.join(" ")}")
  })
}

pub fn bends_shown(tab: BrowserTab) -> List<PieceShown> {
  pieces_shown(tab).filter(piece => piece.number > 0)
}

// Each bend's number, marks and radius, as in "1: 310 to 1213 on 2200".
pub fn bend_lines(tab: BrowserTab) -> List<Text> {
  bends_shown(tab).map(bend => "{bend.number}: {bend.from} to {bend.to} on {bend.radius}")
}

// Just the bends' marks, as in "310 1213 1808 2670".
pub fn bend_marks(tab: BrowserTab) -> Text {
  bends_shown(tab).map(bend => "{bend.from} {bend.to}").join(" ")
}

pub fn sections_shown(tab: BrowserTab) -> List<Text> { tab.texts(css(".section h4")) }

pub fn section_lengths(tab: BrowserTab) -> List<Int> {
  sections_shown(tab).map(title => whole_number(title.words().list()[2].replace(",", "")))
}

// What to buy, and then each line of the table of cuts.
pub fn order_shown(tab: BrowserTab) -> List<Text> {
  tab.texts(css("#order p")) + table_rows(tab, "order").map(cells => cells.join(" "))
}

// What the page says of a hoop that was bent anew.
pub const changed_bends =
  "The bends were changed for the joints, since the one-piece hoop has no room for them."

pub fn enter(tab: BrowserTab, field: Str, text: Str) {
  tab.type(field, text)
  tab.press("enter")
}

const starting_forms = [300, 600, 1000, 1500, 2200]

// Takes the place of the starting forms, all of which have to be there still.
pub fn keep_only_forms(tab: BrowserTab, radii: [Int]) {
  for radius in starting_forms {
    if not radii.has(radius) { tab.click("Remove the {radius} mm form") }
  }

  for radius in radii {
    if not starting_forms.has(radius) { enter(tab, "New form's radius", "{radius}") }
  }
}

// Opens the page and chooses a shape. A setting that's left out stays as it starts.
pub fn open_farm(
  preset: Str,
  pipe: Int? = none,
  forms: [Int] = starting_forms,
  most_bends: Int? = none,
  sleeve: Int? = none,
  bought: Int? = none,
) -> BrowserTab {
  tab = open_tab("/")
  tab.click(preset)
  if pipe is some(mm) { enter(tab, "Pipe length", "{mm}") }
  keep_only_forms(tab, forms)
  if most_bends is some(count) { tab.type("Most bends", "{count}") }
  if sleeve is some(mm) { enter(tab, "Sleeve", "{mm}") }
  if bought is some(mm) { enter(tab, "Bought length", "{mm}") }
  tab
}
