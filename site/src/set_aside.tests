import codec
import test_tabs { BrowserTab, css, open_tab }
import ./helpers { enter, table_rows }

with test_tabs

fn follow_link(tab: BrowserTab, pipe_length: Int) {
  tab.visit("/#{codec.base64("\{\"pipe_length\":{pipe_length}}")}")
}

fn listed(tab: BrowserTab) -> List<Text> { tab.texts(css(".shelf li > span")) }

test "a design that a link replaced is listed once, and opens with the marks that it had" {
  tab = open_tab("/")
  tab.click("Round")
  marks = table_rows(tab, "pieces")
  follow_link(tab, 7000)
  tab.click("Undo")
  follow_link(tab, 7000)
  tab.reload()
  expect listed(tab) == ["8,000 mm of pipe, sketched 5.09 m wide and 2.55 m high"]

  tab.click("Open design 1")
  expect table_rows(tab, "pieces") == marks and listed(tab).size == 2
  expect tab.count(css(".shelf .badge")) == 1
    and tab.is_visible(css(".shelf li:first-child .badge"))
  tab.set_printing(true)
  expect not tab.is_visible(css(".shelf"))
}

test "nothing is set aside for the starting design, or for a link to the one that's open" {
  tab = open_tab("/")
  follow_link(tab, 7000)
  follow_link(tab, 7000)
  expect tab.value("Pipe length") == "7000" and tab.count(css(".shelf")) == 0
}

test "Discard takes just that design off the list, and can be taken back" {
  tab = open_tab("/")
  enter(tab, "Pipe length", "6400")
  for pipe_length in [7000, 9000] { follow_link(tab, pipe_length) }
  both = listed(tab)
  tab.click("Discard design 1")
  expect listed(tab) == [both[1]] and tab.value("Pipe length") == "9000"
  tab.click("Keep it")
  expect listed(tab) == [both[1], both[0]]
}
