// How the picture and the strip draw a joint.
import test_tabs { css, open_tab }
import ../helpers { enter, path_numbers }

with test_tabs

test "the picture and the strip show the joints" {
  tab = open_tab("/")
  expect tab.count(css(".joint, .sleeve")) == 0
  enter(tab, "Bought length", "6000")
  expect tab.count(css("#scene .joint")) == 1 and tab.count(css(".strip .joint")) == 1
  expect tab.texts(css(".strip .section-name")) == ["Section 1", "Section 2"]
  expect tab.texts(css(".strip .mark")).join(" ")
    == "0 310 1213 1808 2670 2770 841 1619 2560 3422 4017 4920 5230"
  expect path_numbers(tab, ".strip .joint")[0].is_near(20.0 + 960.0 * 2770.0 / 8000.0, 0.01)

  // The sleeve starts where the straight after bend 2 does, and the joint is halfway along it.
  sleeve = path_numbers(tab, "#scene .sleeve")
  straight = path_numbers(tab, ".piece:nth-child(5 of .piece)")
  joint = path_numbers(tab, "#scene .joint")
  expect (sleeve[2] - sleeve[0]).hypot(sleeve[3] - sleeve[1]).is_near(200.0, 0.2)
  for axis in [0, 1] {
    expect sleeve[axis].is_near(straight[axis], 0.2)
    expect (joint[axis] + joint[axis + 2]).is_near(sleeve[axis] + sleeve[axis + 2], 0.3)
  }
}
