import test_tabs { css, open_tab }
import ./helpers { enter, pull, table_rows }

with test_tabs

test "a link gives someone else the same marks, and Undo gives them back their own design" {
  sender = open_tab("/")
  sender.click("Windward")
  pull(sender, "Peak", 500.0, 2800.0)
  sender.click("Copy link")
  link = sender.copied() else panic("nothing was copied")
  (_, fragment) = link.cut('#')
  expect link.starts_with("http")

  friend = open_tab("/", browser: "phone")
  enter(friend, "Pipe length", "6400")
  friend.visit("/#{fragment else ""}")
  expect table_rows(friend, "pieces") == table_rows(sender, "pieces")
  expect friend.address() == "/"
  friend.click("Undo")
  expect friend.value("Pipe length") == "6400"
}

test "a change to a shared design outlasts a reload" {
  tab = open_tab("/#{fragment_for(Design { pipe_length: 7000 })}")
  expect tab.value("Pipe length") == "7000"
  enter(tab, "Pipe length", "7200")
  tab.reload()
  expect tab.value("Pipe length") == "7200"
}

test "a link that was cut short changes nothing, and the page says so" {
  tab = open_tab("/#{fragment_for(Design { pipe_length: 7000 })[..200]}")
  expect tab.value("Pipe length") == "8000" and tab.has_text(css(".toasts"), "That link is damaged")
}

// The pipes of the designs that someone who opens the page afresh can still get to.
fn pipes_within_reach() -> List<Text> {
  tab = open_tab("/")
  var pipes: List<Text> = [tab.value("Pipe length")]
  for number in 1..=tab.count(css(".shelf li")) {
    tab.click("Open design {number}")
    pipes.push(tab.value("Pipe length"))
  }

  pipes
}

test "someone who looks at a link, and closes it, still has their own design" {
  own = open_tab("/")
  enter(own, "Pipe length", "6400")
  open_tab("/#{fragment_for(Design { pipe_length: 7000 })}").close()
  expect pipes_within_reach().has("6400")
}
