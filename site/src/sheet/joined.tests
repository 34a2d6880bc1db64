import test_tabs { BrowserTab, css, open_tab }
import ../helpers { enter, figures, table_rows }

with test_tabs

// The marks and the radius of each bend.
fn bends_shown(tab: BrowserTab) -> List<Text> {
  table_rows(tab, "pieces")
    .filter(cells => cells[0] == "Bend")
    .map(cells => "{cells[1]}: {cells[2]} to {cells[3]} on {cells[5]}")
}

fn sections_shown(tab: BrowserTab) -> List<Text> { tab.texts(css(".section h4")) }

test "each section has its own marks, and the clips are given by section" {
  tab = open_tab("/")
  tab.click("Windward")
  whole = table_rows(tab, "pieces").filter(cells => cells[0] == "Bend")
  enter(tab, "Bought length", "4188")
  expect sections_shown(tab) == ["Section 1: 4,188 mm long", "Section 2: 3,812 mm long"]
  expect bends_shown(tab) == [
    "1: 287 to 1055 on {whole[0][5]}",
    "2: 1674 to 2314 on {whole[1][5]}",
    "3: 2931 to 4088 on {whole[2][5]}",
    "4: 152 to 1405 on 1500",
    "5: 1493 to 2325 on 1000",
  ]
  expect table_rows(tab, "pieces").filter(cells => cells[0] == "Bend").map(cells => cells[4..] + [])
    == whole.map(cells => cells[4..] + [])
  expect tab.texts(css(".total")) == ["The 2 sections add up to 8,000 mm of 32 mm pipe."]
  expect tab.has_text(
    css("#cover"),
    "7,103 mm wide, and clip it on at 640 on section 1 and 3212 on section 2.",
  )
}

test "a millimeter less of pipe, or more of sleeve, takes another section" {
  tab = open_tab("/")
  tab.click("Windward")
  before = figures(tab)
  (length, sleeve) = each(("4187", "200"), ("4188", "201"))
  enter(tab, "Bought length", length)
  enter(tab, "Sleeve", sleeve)
  expect sections_shown(tab).size == 3 and figures(tab) == before
}
