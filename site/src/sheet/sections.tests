// The sheet's marks for a hoop that's built from sections.
import test_tabs { css, open_tab }
import ../helpers {
  bend_lines, bends_shown, enter, figures, order_shown, point_to, sections_shown, take_hold_of,
}

with test_tabs

test "each section has its own marks, and the clips are given by section" {
  tab = open_tab("/")
  tab.click("Windward")
  whole = bends_shown(tab)
  enter(tab, "Bought length", "4188")
  expect sections_shown(tab) == ["Section 1: 4,188 mm long", "Section 2: 3,812 mm long"]
  expect bend_lines(tab) == [
    "1: 287 to 1055 on {whole[0].radius}",
    "2: 1674 to 2314 on {whole[1].radius}",
    "3: 2931 to 4088 on {whole[2].radius}",
    "4: 152 to 1405 on 1500",
    "5: 1493 to 2325 on 1000",
  ]
  expect bends_shown(tab).map(bend => (bend.length, bend.radius, bend.turn, bend.chord))
    == whole.map(bend => (bend.length, bend.radius, bend.turn, bend.chord))
  expect tab.texts(css(".total")) == ["The 2 sections add up to 8,000 mm of 32 mm pipe."]
  expect tab.has_text(
    css("#cover"),
    "7,103 mm wide, and clip it on at 640 on section 1 and 3212 on section 2.",
  )
}

test "a millimeter less of pipe, or more of sleeve, takes another section" {
  tab = open_tab("/")
  tab.click("Windward")
  before = figures(tab)
  (length, sleeve) = each(("4187", "200"), ("4188", "201"))
  enter(tab, "Bought length", length)
  enter(tab, "Sleeve", sleeve)
  expect sections_shown(tab).size == 3 and figures(tab) == before
}

test "the sections and the order fit a phone, and are printed" {
  tab = open_tab("/")
  enter(tab, "Pipe length", "15000")
  enter(tab, "Bought length", "2500")
  enter(tab, "Hoops", "100")
  tab.resize(360, 740)
  expect not tab.overflows_horizontally(css("html"))
  expect tab.bounding_boxes(css(".sheet table")).all(box => box.x + box.width <= 360.0)
  shown = sections_shown(tab) + order_shown(tab)
  tab.set_printing(true)
  expect shown.size > 8 and sections_shown(tab) + order_shown(tab) == shown
}

test "the sections follow a drag, and are the same when the handle is let go" {
  tab = open_tab("/")
  tab.click("High wall")
  enter(tab, "Bought length", "3000")
  take_hold_of(tab, "Peak")
  var seen = List<List<Text>>()
  for height in 1700..3300 by 200 {
    point_to(tab, 0.0, F64(height))
    expect tab.has_text(css(".total"), "sections add up to 8,000 mm")
    seen.push(bend_lines(tab) + order_shown(tab))
  }

  tab.pointer_up()
  expect Set.of(seen).size == seen.size and seen.last() == bend_lines(tab) + order_shown(tab)
}
