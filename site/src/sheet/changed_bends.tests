// Hoops whose one-piece marks can't be joined. Either their bends are changed, or the page warns.
import test_tabs { BrowserTab, css, open_tab }
import ../helpers {
  bend_lines, changed_bends, enter, feet_apart, figures, open_farm, order_shown, pieces_shown,
  section_lengths, sections_shown, stray_shown,
}
import ../rules/plan { Piece }
import ../rules/symmetry { expect_the_same_from_either_end }

with test_tabs

test "straights that are too short for a sleeve get other bends, with the feet where they were" {
  tab = open_tab("/")
  tab.click("High wall")
  expect not tab.is_visible(changed_bends)
  enter(tab, "Bought length", "3000")
  tab.set_printing(each(false, true))
  expect tab.texts(css(".alert")) == [changed_bends]
  lengths = section_lengths(tab)
  expect lengths.sum() == 8000 and lengths.all(length => length <= 3000)
  expect 3961.0 <= feet_apart(tab) <= 3991.0 and stray_shown(tab) <= 20.0
}

test "one bend that's longer than a length moves to a tighter form" {
  tab = open_tab("/")
  tab.type("Most bends", "1")
  enter(tab, "Bought length", "3000")
  expect tab.is_visible(changed_bends)
  expect sections_shown(tab)
    == ["Section 1: 2,162 mm long", "Section 2: 3,000 mm long", "Section 3: 2,838 mm long"]

  // Along the whole hoop, that's from 2938 to 5062.
  expect bend_lines(tab) == ["1: 776 to 2900 on 1000"]
  expect 4593.0 <= feet_apart(tab) <= 4623.0 and figures(tab)[..2] == ["3", "12"]
  expect order_shown(tab)[0] == "For 10 hoops, buy 30 lengths of 3,000 mm and 20 sleeves of 200 mm."
}

// Each bend's marks from the left foot, by adding up the sections' rows.
fn bends_along_the_hoop(tab: BrowserTab) -> List<Piece> {
  var bends = List<Piece>(), along = 0
  for piece in pieces_shown(tab) {
    if piece.number > 0 {
      bends.push(Piece { from: along, to: along + piece.length, form: piece.radius })
    }

    along += piece.length
  }

  bends
}

test "bends that are changed for the joints are the same from either foot" {
  set_time_limit(120s)
  (tab, pipe, feet, most) = match each(0..3) {
    0 => (
      open_farm("Gothic", pipe: 9000, forms: [2000], most_bends: 3, bought: 2400),
      9000,
      5185.0,
      358.0,
    )
    1 => (open_farm("Gothic", pipe: 7000, forms: [1500, 2200], bought: 2000), 7000, 4034.0, 210.0)
    else => (
      open_farm("Round", pipe: 11_000, forms: [3000], most_bends: 3, sleeve: 300, bought: 3600),
      11_000,
      7005.0,
      60.0,
    )
  }

  expect tab.is_visible(changed_bends) and order_shown(tab).size > 1
  expect_the_same_from_either_end(bends_along_the_hoop(tab), pipe)
  expect feet_apart(tab).is_near(feet, 15.0) and stray_shown(tab) <= most
}

test "a wide form doesn't hide the way that the others have to join a hoop" {
  set_time_limit(120s)
  (tab, feet, most) = match each(0..2) {
    0 => (
      open_farm("Windward", pipe: 10_500, forms: [2000, 3500], sleeve: 300, bought: 2000),
      6102.0,
      232.0,
    )
    else => (open_farm("Windward", pipe: 12_000, forms: [2300, 2500], bought: 3000), 6972.0, 135.0)
  }

  expect tab.is_visible(changed_bends) and order_shown(tab).size > 1
  expect feet_apart(tab).is_near(feet, 15.0) and stray_shown(tab) <= most
}

test "with no way to join the hoop, a warning replaces the marks and the order" {
  tab = open_farm("Round", forms: [2200], most_bends: 1, bought: 3000)
  is_printing = each(false, true)
  tab.set_printing(is_printing)
  warning = "No way was found to join this hoop from lengths of 3,000 mm, so there are no marks and no order. The picture and the figures show it in one piece. Buy lengths of 5,468 mm or more, or try a tighter form, more bends or a shorter sleeve."
  expect tab.texts(css(".sheet .alert")) == [warning]
  expect tab.texts(css(".figures .alert")).has(warning) == not is_printing
  expect figures(tab)[..2] == ["4", "16"] and tab.count(css(".rack")) == 4
  expect tab.count(css("#pieces table, .strip, #order")) == 0
  expect not tab.has_text(css("#cover"), "clip") and tab.has_text(css("#cover"), figures(tab)[3])
}

test "the length that the warning asks for does join the hoop" {
  tab = open_farm("Round", forms: [2200], most_bends: 1, bought: 3000)
  enter(tab, "Bought length", "5468")
  expect sections_shown(tab).size == 3 and not tab.screen().contains("No way was found")
}

test "a lopsided hoop's one bend moves to a tighter form, and its feet stay" {
  tab = open_farm("Windward", most_bends: 1)
  expect bend_lines(tab) == ["1: 2856 to 6369 on 1500"]
  expect feet_apart(tab) == 4649.0 and stray_shown(tab) == 223.0

  enter(tab, "Bought length", "3000")
  expect section_lengths(tab) == [3000, 3000, 2000]
  expect bend_lines(tab) == ["1: 562 to 2725 on 1000"]
  expect tab.has_text(css(".section:nth-child(2 of .section)"), "Bend 1")
  expect feet_apart(tab) == 4650.0 and stray_shown(tab) == 356.0
}

// README.md gives this as a known limit.
test "a longer bought length can find no way, where a shorter one does" {
  tab = open_farm("Round", forms: [2000], most_bends: 3, bought: 2500)
  expect tab.has_text(css("#pieces"), "No way was found")
  expect tab.has_text(css("#pieces"), "Buy lengths of 2,667 mm or more")

  enter(tab, "Bought length", "2667")
  expect not tab.is_visible(changed_bends) and section_lengths(tab) == [2666, 2667, 2667]
  expect order_shown(tab)[0] == "For 10 hoops, buy 30 lengths of 2,667 mm and 20 sleeves of 200 mm."

  enter(tab, "Bought length", "2400")
  expect tab.is_visible(changed_bends) and section_lengths(tab) == [500, 2400, 2200, 2400, 500]
  expect order_shown(tab)[0] == "For 10 hoops, buy 35 lengths of 2,400 mm and 40 sleeves of 200 mm."
}
