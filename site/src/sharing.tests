import random
import test_tabs { css, open_tab }
import ./helpers { enter, pull, table_rows }

with test_tabs

test "a link gives someone else the same marks, and Undo gives them back their own design" {
  sender = open_tab("/")
  sender.click("Windward")
  pull(sender, "Peak", 500.0, 2800.0)
  sender.click("Copy link")
  link = sender.copied() else panic("nothing was copied")
  (_, fragment) = link.cut('#')
  expect link.starts_with("http")

  friend = open_tab("/", browser: "phone")
  enter(friend, "Pipe length", "6400")
  friend.visit("/#{fragment else ""}")
  expect table_rows(friend, "pieces") == table_rows(sender, "pieces")
  expect friend.address() == "/"
  friend.click("Undo")
  expect friend.value("Pipe length") == "6400"
}

test "a change to a shared design outlasts a reload" {
  tab = open_tab("/#{fragment_for(Design { pipe_length: 7000 })}")
  expect tab.value("Pipe length") == "7000"
  enter(tab, "Pipe length", "7200")
  tab.reload()
  expect tab.value("Pipe length") == "7200"
}

// What a link held for 6 m lengths, before there was a saw cut.
const older_design = `{"shape":{"rise":0.66,"peak_place":0.5,"left":{"out":0.72,"up":0.56},"right":{"out":0.72,"up":0.56},"shoulder_roundness":100,"peak_roundness":10},"is_mirrored":true,"pipe_length":8000,"pipe_diameter":32,"bought_length":6000,"sleeve":200,"hoops":10,"forms":[300,600,1000,1500,2200],"most_bends":5,"racking":{"rack_width":600,"leg_height":250,"tier_height":400,"fewest_tiers":2,"most_tiers":5,"aisle_width":600,"headroom":1800,"margin":100},"covering":{"opening":600,"hem":150}}`

test "an older link opens with no saw cut, whatever yours was" {
  tab = open_tab("/")
  enter(tab, "Saw cut", "3")
  tab.visit("/#{codec.base64(older_design)}")
  expect tab.value("Saw cut") == "0"
  expect table_rows(tab, "order").filter_map(cells => cells.last()) == ["770", "460"]
}

test "a link that was cut short changes nothing, and the page says so" {
  tab = open_tab("/#{fragment_for(Design { pipe_length: 7000 })[..200]}")
  expect tab.value("Pipe length") == "8000" and tab.has_text(css(".toasts"), "That link is damaged")
}

// The pipes of the designs that someone who opens the page afresh can still get to.
fn pipes_within_reach() -> List<Text> {
  tab = open_tab("/")
  var pipes: List<Text> = [tab.value("Pipe length")]
  for number in 1..=tab.count(css(".shelf li")) {
    tab.click("Open design {number}")
    pipes.push(tab.value("Pipe length"))
  }

  pipes
}

test "someone who looks at a link, and closes it, still has their own design" {
  own = open_tab("/")
  enter(own, "Pipe length", "6400")
  open_tab("/#{fragment_for(Design { pipe_length: 7000 })}").close()
  expect pipes_within_reach().has("6400")
}

type Step = link_here | link_in_new_tab | own_change | undo | redo | reload | open_first

test "whatever is done afterward, a design that was replaced by another can be had back" {
  set_time_limit(120s)
  var rng = random.new(each(0..6))
  var tab = open_tab("/"), replaced = List<Text>()
  enter(tab, "Pipe length", "6400")

  // Each design is known by its pipe.
  for pipe_length in 7000..7008 {
    before = tab.value("Pipe length")
    link = "/#{fragment_for(Design { pipe_length })}"
    step = Step.all[rng.below(Step.all.size)]
    match step {
      :link_here => tab.visit(link)
      :link_in_new_tab => tab = open_tab(link)
      :own_change => enter(tab, "Pipe length", "{pipe_length}")
      :undo => if not tab.is_disabled("Undo") { tab.click("Undo") }
      :redo => if not tab.is_disabled("Redo") { tab.click("Redo") }
      :reload => tab.reload()
      :open_first => if tab.count(css(".shelf li")) > 0 {
        tab.click("Open design 1")
      } else {
        continue
      }
    }

    // Nobody made the starting design, which has the only pipe of 8,000.
    if step is :link_here | :link_in_new_tab | :open_first and before != "8000" {
      replaced.push(before)
    }
  }

  within_reach = pipes_within_reach()
  expect replaced.filter(pipe => not within_reach.has(pipe)) == []
}
