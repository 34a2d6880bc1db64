// What Saw cut does to the sheet, and what it leaves alone.
import test_tabs { BrowserTab, css, open_tab }
import ../helpers {
  bend_lines, changed_bends, enter, figures, order_shown, section_lengths, sections_shown,
  table_rows,
}

with test_tabs

fn saw_note(mm: Int) -> Text {
  "This order allows {mm} mm for each cut. The offcuts are what's left after the saw."
}

fn mentions_the_saw(tab: BrowserTab) -> Bool {
  tab.texts(css(".sheet"))[0].lower_ascii().contains("saw")
}

test "the saw shortens the offcuts, and is undone, saved and shared" {
  tab = open_tab("/")
  enter(tab, "Bought length", "6000")
  (unsawn, marks) = (order_shown(tab), table_rows(tab, "pieces"))
  enter(tab, "Saw cut", "3")
  expect sections_shown(tab) == ["Section 1: 2,770 mm long", "Section 2: 5,230 mm long"]
  expect figures(tab) == ["4", "14", "5", "7,127 mm"] and table_rows(tab, "pieces") == marks
  sawn: List<Text> = [
    "For 10 hoops, buy 15 lengths of 6,000 mm and 10 sleeves of 200 mm.",
    saw_note(3),
    "10 1 × 5230 (section 2) 767",
    "5 2 × 2770 (section 1) 454",
  ]
  expect order_shown(tab) == sawn

  tab.click("Undo")
  expect order_shown(tab) == unsawn and not mentions_the_saw(tab)
  tab.click("Redo")
  tab.reload()
  expect order_shown(tab) == sawn
  tab.click("Copy link")
  (_, fragment) = (tab.copied() else panic("nothing was copied")).cut('#')
  expect order_shown(open_tab("/#{fragment else ""}", browser: "phone")) == sawn
}

test "what was allowed for the saw is printed" {
  tab = open_tab("/")
  enter(tab, "Bought length", "6000")
  enter(tab, "Saw cut", "3")
  tab.set_printing(true)
  expect tab.is_visible(saw_note(3))
}

test "each line has its own number of cuts" {
  tab = open_tab("/")
  enter(tab, "Bought length", "6000")
  enter(tab, "Hoops", "5")
  enter(tab, "Saw cut", "10")
  expect order_shown(tab) == [
    "For 5 hoops, buy 8 lengths of 6,000 mm and 5 sleeves of 200 mm.",
    saw_note(10),
    "5 1 × 5230 (section 2) 760",
    "2 2 × 2770 (section 1) 440",
    "1 1 × 2770 (section 1) 3220",
  ]
}

test "a section that's a whole length isn't sawn" {
  tab = open_tab("/")
  tab.click("Windward")
  enter(tab, "Bought length", "4188")
  enter(tab, "Saw cut", "3")
  expect order_shown(tab) == [
    "For 10 hoops, buy 20 lengths of 4,188 mm and 10 sleeves of 200 mm.",
    saw_note(3),
    "10 1 × 4188 (section 1) 0",
    "10 1 × 3812 (section 2) 373",
  ]
  enter(tab, "Bought length", "4187")
  expect order_shown(tab) == [
    "For 10 hoops, buy 20 lengths of 4,187 mm and 20 sleeves of 200 mm.",
    saw_note(3),
    "10 1 × 4187 (section 2) 0",
    "10 1 × 2831 (section 1) 1 × 982 (section 3) 368",
  ]
}

test "bends that are changed for the joints aren't changed again for the saw" {
  tab = open_tab("/")
  tab.click("High wall")
  enter(tab, "Bought length", "3000")
  before = (bend_lines(tab), figures(tab))
  enter(tab, "Saw cut", "5")
  expect tab.is_visible(changed_bends) and (bend_lines(tab), figures(tab)) == before
  expect section_lengths(tab) == [500, 3000, 2057, 2443]
  expect order_shown(tab) == [
    "For 10 hoops, buy 30 lengths of 3,000 mm and 30 sleeves of 200 mm.",
    saw_note(5),
    "10 1 × 3000 (section 2) 0",
    "10 1 × 2443 (section 4) 1 × 500 (section 1) 47",
    "10 1 × 2057 (section 3) 938",
  ]
}

test "after a length's last section, the saw takes only what's there" {
  (pipe, offcut) = each((5996, 1), (5997, 0), (5998, 0), (6000, 0))
  tab = open_tab("/")
  enter(tab, "Pipe length", "{pipe}")
  enter(tab, "Bought length", "6000")
  enter(tab, "Saw cut", "3")
  expect order_shown(tab) == [
    "For 10 hoops, buy 10 lengths of 6,000 mm and no sleeves.",
    saw_note(3),
    "10 1 × {pipe} (section 1) {offcut}",
  ]
  expect tab.texts(css(".total"))
    == ["The hoop is a single section, {pipe.with_commas()} mm of 32 mm pipe."]
}

test "two hoops that just filled a length take one each, once the saw comes between them" {
  tab = open_tab("/")
  enter(tab, "Pipe length", "7500")
  enter(tab, "Bought length", "15000")
  enter(tab, "Saw cut", "1")
  expect order_shown(tab) == [
    "For 10 hoops, buy 10 lengths of 15,000 mm and no sleeves.",
    saw_note(1),
    "10 1 × 7500 (section 1) 7499",
  ]
}

test "with no bought length, the saw does nothing" {
  tab = open_tab("/")
  before = (tab.texts(css(".sheet")), figures(tab))
  enter(tab, "Saw cut", "3")
  expect tab.value("Saw cut") == "3" and (tab.texts(css(".sheet")), figures(tab)) == before
  expect order_shown(tab) == [] and not mentions_the_saw(tab)
}
