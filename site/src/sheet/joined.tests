import test_tabs { BrowserTab, css, open_tab, wait }
import ../helpers {
  bend_lines, bends_shown, enter, feet_apart, figures, number_in, open_farm, path_numbers,
  pieces_shown, point_to, stray_shown, table_rows, take_hold_of,
}

with test_tabs

fn sections_shown(tab: BrowserTab) -> List<Text> { tab.texts(css(".section h4")) }

test "each section has its own marks, and the clips are given by section" {
  tab = open_tab("/")
  tab.click("Windward")
  whole = bends_shown(tab)
  enter(tab, "Bought length", "4188")
  expect sections_shown(tab) == ["Section 1: 4,188 mm long", "Section 2: 3,812 mm long"]
  expect bend_lines(tab) == [
    "1: 287 to 1055 on {whole[0].radius}",
    "2: 1674 to 2314 on {whole[1].radius}",
    "3: 2931 to 4088 on {whole[2].radius}",
    "4: 152 to 1405 on 1500",
    "5: 1493 to 2325 on 1000",
  ]
  expect bends_shown(tab).map(bend => (bend.length, bend.radius, bend.turn, bend.chord))
    == whole.map(bend => (bend.length, bend.radius, bend.turn, bend.chord))
  expect tab.texts(css(".total")) == ["The 2 sections add up to 8,000 mm of 32 mm pipe."]
  expect tab.has_text(
    css("#cover"),
    "7,103 mm wide, and clip it on at 640 on section 1 and 3212 on section 2.",
  )
}

test "a millimeter less of pipe, or more of sleeve, takes another section" {
  tab = open_tab("/")
  tab.click("Windward")
  before = figures(tab)
  (length, sleeve) = each(("4187", "200"), ("4188", "201"))
  enter(tab, "Bought length", length)
  enter(tab, "Sleeve", sleeve)
  expect sections_shown(tab).size == 3 and figures(tab) == before
}

// What to buy, and then each line of the table of cuts.
fn order_shown(tab: BrowserTab) -> List<Text> {
  tab.texts(css("#order p")) + table_rows(tab, "order").map(cells => cells.join(" "))
}

test "6 m lengths keep the bends, and two short sections share a length" {
  tab = open_tab("/")
  whole = tab.texts(css(".sheet"))
  enter(tab, "Bought length", "6000")
  for _ in 0..2 {
    expect figures(tab)[..2] == ["4", "14"]
    expect sections_shown(tab) == ["Section 1: 2,770 mm long", "Section 2: 5,230 mm long"]
    expect bend_lines(tab) == [
      "1: 310 to 1213 on 2200", "2: 1808 to 2670 on 2200", "3: 841 to 1619 on 600",
      "4: 2560 to 3422 on 2200", "5: 4017 to 4920 on 2200",
    ]
    expect order_shown(tab) == [
      "For 10 hoops, buy 15 lengths of 6,000 mm and 10 sleeves of 200 mm.",
      "10 1 × 5230 (section 2) 770",
      "5 2 × 2770 (section 1) 460",
    ]
    tab.reload()
  }

  enter(tab, "Bought length", "")
  expect tab.texts(css(".sheet")) == whole and order_shown(tab) == []
  expect tab.texts(css(".strip .mark")).join(" ")
    == "0 310 1213 1808 2670 3611 4389 5330 6192 6787 7690 8000"
}

test "a section that's a whole length leaves no offcut" {
  tab = open_tab("/")
  tab.click("Windward")
  enter(tab, "Bought length", "4188")
  expect order_shown(tab) == [
    "For 10 hoops, buy 20 lengths of 4,188 mm and 10 sleeves of 200 mm.",
    "10 1 × 4188 (section 1) 0",
    "10 1 × 3812 (section 2) 376",
  ]
}

test "with a bend in the middle of 12 m, the two ends share a length" {
  tab = open_tab("/")
  enter(tab, "Pipe length", "12000")
  enter(tab, "Bought length", "6000")
  expect order_shown(tab) == [
    "For 10 hoops, buy 20 lengths of 6,000 mm and 20 sleeves of 200 mm.",
    "10 1 × 6000 (section 2) 0",
    "10 1 × 4304 (section 3) 1 × 1696 (section 1) 0",
  ]
}

test "sections of one size share a line" {
  tab = open_tab("/")
  enter(tab, "Pipe length", "12000")
  enter(tab, "Bought length", "3000")
  expect order_shown(tab)[1] == "20 1 × 3000 (section 3 or 4) 0"
}

test "a length may give several whole hoops" {
  tab = open_tab("/")
  enter(tab, "Pipe length", "7500")
  enter(tab, "Bought length", "15000")
  enter(tab, "Hoops", "5")
  expect sections_shown(tab) == ["Section 1: 7,500 mm long"]
  expect tab.texts(css(".total")) == ["The hoop is a single section, 7,500 mm of 32 mm pipe."]
  expect order_shown(tab) == [
    "For 5 hoops, buy 3 lengths of 15,000 mm and no sleeves.",
    "2 2 × 7500 (section 1) 0",
    "1 1 × 7500 (section 1) 7500",
  ]
}

fn saw_note(mm: Int) -> Text {
  "This order allows {mm} mm for each cut. The offcuts are what's left after the saw."
}

fn mentions_the_saw(tab: BrowserTab) -> Bool {
  tab.texts(css(".sheet"))[0].lower_ascii().contains("saw")
}

test "the saw shortens the offcuts, and is undone, saved and shared" {
  tab = open_tab("/")
  enter(tab, "Bought length", "6000")
  (unsawn, marks) = (order_shown(tab), table_rows(tab, "pieces"))
  enter(tab, "Saw cut", "3")
  expect sections_shown(tab) == ["Section 1: 2,770 mm long", "Section 2: 5,230 mm long"]
  expect figures(tab) == ["4", "14", "5", "7,127 mm"] and table_rows(tab, "pieces") == marks
  sawn: List<Text> = [
    "For 10 hoops, buy 15 lengths of 6,000 mm and 10 sleeves of 200 mm.",
    saw_note(3),
    "10 1 × 5230 (section 2) 767",
    "5 2 × 2770 (section 1) 454",
  ]
  expect order_shown(tab) == sawn

  tab.click("Undo")
  expect order_shown(tab) == unsawn and not mentions_the_saw(tab)
  tab.click("Redo")
  tab.reload()
  expect order_shown(tab) == sawn
  tab.click("Copy link")
  (_, fragment) = (tab.copied() else panic("nothing was copied")).cut('#')
  expect order_shown(open_tab("/#{fragment else ""}", browser: "phone")) == sawn
}

test "what was allowed for the saw is printed" {
  tab = open_tab("/")
  enter(tab, "Bought length", "6000")
  enter(tab, "Saw cut", "3")
  tab.set_printing(true)
  expect tab.is_visible(saw_note(3))
}

test "each line has its own number of cuts" {
  tab = open_tab("/")
  enter(tab, "Bought length", "6000")
  enter(tab, "Hoops", "5")
  enter(tab, "Saw cut", "10")
  expect order_shown(tab) == [
    "For 5 hoops, buy 8 lengths of 6,000 mm and 5 sleeves of 200 mm.",
    saw_note(10),
    "5 1 × 5230 (section 2) 760",
    "2 2 × 2770 (section 1) 440",
    "1 1 × 2770 (section 1) 3220",
  ]
}

test "a section that's a whole length isn't sawn" {
  tab = open_tab("/")
  tab.click("Windward")
  enter(tab, "Bought length", "4188")
  enter(tab, "Saw cut", "3")
  expect order_shown(tab) == [
    "For 10 hoops, buy 20 lengths of 4,188 mm and 10 sleeves of 200 mm.",
    saw_note(3),
    "10 1 × 4188 (section 1) 0",
    "10 1 × 3812 (section 2) 373",
  ]
  enter(tab, "Bought length", "4187")
  expect order_shown(tab) == [
    "For 10 hoops, buy 20 lengths of 4,187 mm and 20 sleeves of 200 mm.",
    saw_note(3),
    "10 1 × 4187 (section 2) 0",
    "10 1 × 2831 (section 1) 1 × 982 (section 3) 368",
  ]
}

test "bends that are changed for the joints aren't changed again for the saw" {
  tab = open_tab("/")
  tab.click("High wall")
  enter(tab, "Bought length", "3000")
  before = (bend_lines(tab), figures(tab))
  enter(tab, "Saw cut", "5")
  expect tab.is_visible(changed_bends) and (bend_lines(tab), figures(tab)) == before
  expect sections_shown(tab).map(title => number_in(title.words().list()[2]))
    == [500.0, 3000.0, 2057.0, 2443.0]
  expect order_shown(tab) == [
    "For 10 hoops, buy 30 lengths of 3,000 mm and 30 sleeves of 200 mm.",
    saw_note(5),
    "10 1 × 3000 (section 2) 0",
    "10 1 × 2443 (section 4) 1 × 500 (section 1) 47",
    "10 1 × 2057 (section 3) 938",
  ]
}

test "after a length's last section, the saw takes only what's there" {
  (pipe, offcut) = each((5996, 1), (5997, 0), (5998, 0), (6000, 0))
  tab = open_tab("/")
  enter(tab, "Pipe length", "{pipe}")
  enter(tab, "Bought length", "6000")
  enter(tab, "Saw cut", "3")
  expect order_shown(tab) == [
    "For 10 hoops, buy 10 lengths of 6,000 mm and no sleeves.",
    saw_note(3),
    "10 1 × {pipe} (section 1) {offcut}",
  ]
  expect tab.texts(css(".total"))
    == ["The hoop is a single section, {pipe.with_commas()} mm of 32 mm pipe."]
}

test "two hoops that just filled a length take one each, once the saw comes between them" {
  tab = open_tab("/")
  enter(tab, "Pipe length", "7500")
  enter(tab, "Bought length", "15000")
  enter(tab, "Saw cut", "1")
  expect order_shown(tab) == [
    "For 10 hoops, buy 10 lengths of 15,000 mm and no sleeves.",
    saw_note(1),
    "10 1 × 7500 (section 1) 7499",
  ]
}

test "with no bought length, the saw does nothing" {
  tab = open_tab("/")
  before = (tab.texts(css(".sheet")), figures(tab))
  enter(tab, "Saw cut", "3")
  expect tab.value("Saw cut") == "3" and (tab.texts(css(".sheet")), figures(tab)) == before
  expect order_shown(tab) == [] and not mentions_the_saw(tab)
}

const changed_bends =
  "The bends were changed for the joints, since the one-piece hoop has no room for them."

test "straights that are too short for a sleeve get other bends, with the feet where they were" {
  tab = open_tab("/")
  tab.click("High wall")
  expect not tab.is_visible(changed_bends)
  enter(tab, "Bought length", "3000")
  tab.set_printing(each(false, true))
  expect tab.texts(css(".alert")) == [changed_bends]
  lengths = sections_shown(tab).map(title => number_in(title.words().list()[2]))
  expect lengths.sum() == 8000.0 and lengths.all(length => length <= 3000.0)
  expect 3961.0 <= feet_apart(tab) <= 3991.0 and stray_shown(tab) <= 20.0
}

test "one bend that's longer than a length moves to a tighter form" {
  tab = open_tab("/")
  tab.type("Most bends", "1")
  enter(tab, "Bought length", "3000")
  expect tab.is_visible(changed_bends)
  expect sections_shown(tab)
    == ["Section 1: 2,162 mm long", "Section 2: 3,000 mm long", "Section 3: 2,838 mm long"]

  // Along the whole hoop, that's from 2938 to 5062.
  expect bend_lines(tab) == ["1: 776 to 2900 on 1000"]
  expect 4593.0 <= feet_apart(tab) <= 4623.0 and figures(tab)[..2] == ["3", "12"]
  expect order_shown(tab)[0] == "For 10 hoops, buy 30 lengths of 3,000 mm and 20 sleeves of 200 mm."
}

// How far each bend's marks are from the left foot, by adding up the sections' rows.
fn marks_along_the_hoop(tab: BrowserTab) -> List<F64> {
  var marks = List<F64>(), along = 0.0
  for piece in pieces_shown(tab) {
    length = F64(piece.length)
    if piece.number > 0 { marks += [along, along + length] }
    along += length
  }

  marks
}

test "bends that are changed for the joints are the same from either foot" {
  set_time_limit(120s)
  (tab, pipe, feet, most) = match each(0..3) {
    0 => (
      open_farm("Gothic", pipe: 9000, forms: [2000], most_bends: 3, bought: 2400),
      9000.0,
      5185.0,
      358.0,
    )
    1 => (open_farm("Gothic", pipe: 7000, forms: [1500, 2200], bought: 2000), 7000.0, 4034.0, 210.0)
    else => (
      open_farm("Round", pipe: 11_000, forms: [3000], most_bends: 3, sleeve: 300, bought: 3600),
      11_000.0,
      7005.0,
      60.0,
    )
  }

  expect tab.is_visible(changed_bends) and order_shown(tab).size > 1
  marks = marks_along_the_hoop(tab)
  for i, mark in marks { expect (mark + marks[marks.size - 1 - i]).is_near(pipe, 1.0) }
  expect feet_apart(tab).is_near(feet, 15.0) and stray_shown(tab) <= most
}

test "a wide form doesn't hide the way that the others have to join a hoop" {
  set_time_limit(120s)
  (tab, feet, most) = match each(0..2) {
    0 => (
      open_farm("Windward", pipe: 10_500, forms: [2000, 3500], sleeve: 300, bought: 2000),
      6102.0,
      232.0,
    )
    else => (open_farm("Windward", pipe: 12_000, forms: [2300, 2500], bought: 3000), 6972.0, 135.0)
  }

  expect tab.is_visible(changed_bends) and order_shown(tab).size > 1
  expect feet_apart(tab).is_near(feet, 15.0) and stray_shown(tab) <= most
}

test "with no way to join the hoop, a warning replaces the marks and the order" {
  tab = open_farm("Round", forms: [2200], most_bends: 1, bought: 3000)
  is_printing = each(false, true)
  tab.set_printing(is_printing)
  warning = "No way was found to join this hoop from lengths of 3,000 mm, so there are no marks and no order. The picture and the figures show it in one piece. Buy lengths of 5,468 mm or more, or try a tighter form, more bends or a shorter sleeve."
  expect tab.texts(css(".sheet .alert")) == [warning]
  expect tab.texts(css(".figures .alert")).has(warning) == not is_printing
  expect figures(tab)[..2] == ["4", "16"] and tab.count(css(".rack")) == 4
  expect tab.count(css("#pieces table, .strip, #order")) == 0
  expect not tab.has_text(css("#cover"), "clip") and tab.has_text(css("#cover"), figures(tab)[3])
}

test "the length that the warning asks for does join the hoop" {
  tab = open_farm("Round", forms: [2200], most_bends: 1, bought: 3000)
  enter(tab, "Bought length", "5468")
  expect sections_shown(tab).size == 3 and not tab.screen().contains("No way was found")
}

test "Watch it bend gives the sheet's marks, or none" {
  tab = open_farm("Round", forms: [2200], most_bends: 1, bought: 3000)
  tab.click("Watch it bend")
  wait(1500ms)
  expect tab.is_visible("Bend 1: on the 2200 mm form")
  enter(tab, "Bought length", "5468")
  tab.click("Watch it bend")
  wait(1500ms)
  expect tab.is_visible("Bend 1: from 100 to 5368 on section 2, on the 2200 mm form")
}

test "the picture and the strip show the joints" {
  tab = open_tab("/")
  expect tab.count(css(".joint, .sleeve")) == 0
  enter(tab, "Bought length", "6000")
  expect tab.count(css("#scene .joint")) == 1 and tab.count(css(".strip .joint")) == 1
  expect tab.texts(css(".strip .section-name")) == ["Section 1", "Section 2"]
  expect tab.texts(css(".strip .mark")).join(" ")
    == "0 310 1213 1808 2670 2770 841 1619 2560 3422 4017 4920 5230"
  expect path_numbers(tab, ".strip .joint")[0].is_near(20.0 + 960.0 * 2770.0 / 8000.0, 0.01)

  // The sleeve starts where the straight after bend 2 does, and the joint is halfway along it.
  sleeve = path_numbers(tab, "#scene .sleeve")
  straight = path_numbers(tab, ".piece:nth-child(5 of .piece)")
  joint = path_numbers(tab, "#scene .joint")
  expect (sleeve[2] - sleeve[0]).hypot(sleeve[3] - sleeve[1]).is_near(200.0, 0.2)
  for axis in [0, 1] {
    expect sleeve[axis].is_near(straight[axis], 0.2)
    expect (joint[axis] + joint[axis + 2]).is_near(sleeve[axis] + sleeve[axis + 2], 0.3)
  }
}

test "the sections and the order fit a phone, and are printed" {
  tab = open_tab("/")
  enter(tab, "Pipe length", "15000")
  enter(tab, "Bought length", "2500")
  enter(tab, "Hoops", "100")
  tab.resize(360, 740)
  expect not tab.overflows_horizontally(css("html"))
  expect tab.bounding_boxes(css(".sheet table")).all(box => box.x + box.width <= 360.0)
  shown = sections_shown(tab) + order_shown(tab)
  tab.set_printing(true)
  expect shown.size > 8 and sections_shown(tab) + order_shown(tab) == shown
}

test "the sections follow a drag, and are the same when the handle is let go" {
  tab = open_tab("/")
  tab.click("High wall")
  enter(tab, "Bought length", "3000")
  take_hold_of(tab, "Peak")
  var seen = List<List<Text>>()
  for height in 1700..3300 by 200 {
    point_to(tab, 0.0, F64(height))
    expect tab.has_text(css(".total"), "sections add up to 8,000 mm")
    seen.push(bend_lines(tab) + order_shown(tab))
  }

  tab.pointer_up()
  expect Set.of(seen).size == seen.size and seen.last() == bend_lines(tab) + order_shown(tab)
}
