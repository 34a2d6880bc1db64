// What the sheet says to buy and how to cut it, with no saw cut.
import test_tabs { css, open_tab }
import ../helpers {
  bend_lines, changed_bends, enter, figures, open_farm, order_shown, sections_shown,
}

with test_tabs

test "6 m lengths keep the bends, and two short sections share a length" {
  tab = open_tab("/")
  whole = tab.texts(css(".sheet"))
  enter(tab, "Bought length", "6000")
  for _ in 0..2 {
    expect figures(tab)[..2] == ["4", "14"]
    expect sections_shown(tab) == ["Section 1: 2,770 mm long", "Section 2: 5,230 mm long"]
    expect bend_lines(tab) == [
      "1: 310 to 1213 on 2200", "2: 1808 to 2670 on 2200", "3: 841 to 1619 on 600",
      "4: 2560 to 3422 on 2200", "5: 4017 to 4920 on 2200",
    ]
    expect order_shown(tab) == [
      "For 10 hoops, buy 15 lengths of 6,000 mm and 10 sleeves of 200 mm.",
      "10 1 × 5230 (section 2) 770",
      "5 2 × 2770 (section 1) 460",
    ]
    tab.reload()
  }

  enter(tab, "Bought length", "")
  expect tab.texts(css(".sheet")) == whole and order_shown(tab) == []
  expect tab.texts(css(".strip .mark")).join(" ")
    == "0 310 1213 1808 2670 3611 4389 5330 6192 6787 7690 8000"
}

test "a section that's a whole length leaves no offcut" {
  tab = open_tab("/")
  tab.click("Windward")
  enter(tab, "Bought length", "4188")
  expect order_shown(tab) == [
    "For 10 hoops, buy 20 lengths of 4,188 mm and 10 sleeves of 200 mm.",
    "10 1 × 4188 (section 1) 0",
    "10 1 × 3812 (section 2) 376",
  ]
}

test "with a bend in the middle of 12 m, the two ends share a length" {
  tab = open_tab("/")
  enter(tab, "Pipe length", "12000")
  enter(tab, "Bought length", "6000")
  expect order_shown(tab) == [
    "For 10 hoops, buy 20 lengths of 6,000 mm and 20 sleeves of 200 mm.",
    "10 1 × 6000 (section 2) 0",
    "10 1 × 4304 (section 3) 1 × 1696 (section 1) 0",
  ]
}

test "sections of one size share a line" {
  tab = open_tab("/")
  enter(tab, "Pipe length", "12000")
  enter(tab, "Bought length", "3000")
  expect order_shown(tab)[1] == "20 1 × 3000 (section 3 or 4) 0"
}

test "a length may give several whole hoops" {
  tab = open_tab("/")
  enter(tab, "Pipe length", "7500")
  enter(tab, "Bought length", "15000")
  enter(tab, "Hoops", "5")
  expect sections_shown(tab) == ["Section 1: 7,500 mm long"]
  expect tab.texts(css(".total")) == ["The hoop is a single section, 7,500 mm of 32 mm pipe."]
  expect order_shown(tab) == [
    "For 5 hoops, buy 3 lengths of 15,000 mm and no sleeves.",
    "2 2 × 7500 (section 1) 0",
    "1 1 × 7500 (section 1) 7500",
  ]
}

// Sixty lengths would do. README.md gives this as a known limit.
test "an order for hoops of eight sections can have a spare length" {
  tab = open_farm("Round", pipe: 12_000, bought: 2000)
  expect tab.is_visible(changed_bends) and sections_shown(tab).size == 8
  expect order_shown(tab)[..2] == [
    "For 10 hoops, buy 61 lengths of 2,000 mm and 70 sleeves of 200 mm.",
    "50 1 × 2000 (section 2, 4, 5, 6 or 7) 0",
  ]
}
