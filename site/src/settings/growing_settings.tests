import test_tabs { BrowserTab, css, open_tab }
import ../helpers { enter, figures, number_in, table_rows }

with test_tabs

// Half a circle whose radius is 2,546 mm, or 2,530 to the pipe's wall. The pipe strays from that by
// 25 mm at most, and none of the answers here is as close as that.
fn open_round_hoop() -> BrowserTab {
  tab = open_tab("/")
  tab.click("Round")
  tab.click("Racks and cover")
  tab
}

fn tiers_listed(tab: BrowserTab) -> List<Text> {
  table_rows(tab, "deck").filter(cells => cells[0] == "Rack").map(cells => cells[4])
}

test "a wider margin takes tiers off the racks, and then the racks themselves" {
  tab = open_round_hoop()

  // Corners 600 and 1,800 from the middle may be 2,354 and 1,632 high. Three tiers are 1,450.
  expect tiers_listed(tab) == ["3", "5", "5", "3"] and figures(tab)[..2] == ["4", "16"]
  expect tab.texts(css(".figure .note"))[..2] == ["with 2 aisles", "9.6 m² per meter of shelter"]

  // Now they may be 2,147 and 1,316 high, but sliding the row by 106 keeps three tiers at one end.
  enter(tab, "Margin from the pipe", "300")
  expect tiers_listed(tab).sorted() == ["2", "3", "4", "4"]

  // Two tiers fit within 1,113 of the middle, and three within 488.
  enter(tab, "Margin from the pipe", "1000")
  expect tiers_listed(tab).sorted() == ["2", "3"]
  tab.type("Fewest tiers", "4")
  expect figures(tab)[..2] == ["0", "0"] and tab.is_visible("No rack fits under this hoop.")
  expect tab.has_text(css(".figures"), "No rack fits beside an aisle.")
}

test "racks and aisles have the sizes that were typed" {
  tab = open_round_hoop()
  enter(tab, "Rack width", "457")
  enter(tab, "Aisle width", "710")
  enter(tab, "Leg height", "100")
  enter(tab, "Tier height", "330")
  enter(tab, "Headroom", "2000")
  tab.type("Most tiers", "2")
  for cells in table_rows(tab, "deck") {
    if cells[0] == "Rack" {
      expect number_in(cells[3]) - number_in(cells[2]) == 457.0 and cells[4..6] == ["2", "760"]
    } else {
      expect number_in(cells[2]) - number_in(cells[1]) == 710.0
    }
  }

  expect tab.count(css(`.rack[width="457"][height="760"]`)) == tiers_listed(tab).size
  expect tab.count(css(`.aisle[width="710"][height="2000"]`)) >= 2
}

test "the longest list of racks is shown whole" {
  tab = open_tab("/")
  enter(tab, "Pipe length", "15000")
  enter(tab, "Width", "15000")
  tab.click("Racks and cover")
  for field in ["Rack width", "Aisle width"] { enter(tab, field, "300") }
  enter(tab, "Headroom", "500")
  enter(tab, "Tier height", "150")
  expect tiers_listed(tab).size > 20 and tiers_listed(tab).size == tab.count(css(".rack"))
  expect table_rows(tab, "deck").size == tab.count(css(".rack, .aisle"))
}

test "the cover follows the open sides, the hems and the pipe's diameter" {
  tab = open_tab("/")
  tab.click("High wall")
  enter(tab, "Pipe diameter", "50")
  tab.click("Racks and cover")
  enter(tab, "Sides open up to", "0")
  enter(tab, "Hem at each edge", "200")

  // The walls are upright, so the outside of the pipe is longer by pi × 25.
  expect figures(tab)[3] == "8,479 mm"
  enter(tab, "Sides open up to", "1000")
  expect figures(tab)[3] == "6,479 mm" and tab.has_text(css("#cover"), "at the 1000 and 7000 marks")
  enter(tab, "Sides open up to", "3000")
  expect figures(tab)[3] == "None" and tab.count(css(".film")) == 0
}

test "an entry is kept when the person goes straight to the other tab" {
  tab = open_tab("/")
  tab.type("Pipe length", "9000")
  tab.click("Racks and cover")
  expect tab.has_text(css(".total"), "up to 9,000 mm")
}

test "the widest hoop holds 28 of the smallest racks, which are lettered on past Z" {
  tab = open_tab("/")
  for field in ["Pipe length", "Width"] { enter(tab, field, "15000") }
  expect tab.value("Width") == "13332"
  tab.click("Racks and cover")
  for field in ["Rack width", "Aisle width"] { enter(tab, field, "300") }
  enter(tab, "Headroom", "500")
  enter(tab, "Tier height", "150")
  for field in ["Leg height", "Margin from the pipe"] { enter(tab, field, "0") }
  expect figures(tab)[..2] == ["28", "135"] and tab.is_visible("with 14 aisles")

  racks = table_rows(tab, "deck").filter(cells => cells[0] == "Rack")
  expect racks[25..].map(cells => cells[1]) == ["Z", "AA", "BB"]
  expect racks[27] == ["Rack", "BB", "12710", "13010", "2", "300", "32"]
}
