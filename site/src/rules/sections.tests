import ./samples { lopsided }

// The sample's bend is from 2,774 to 3,129, in 6,903 mm of pipe.
fn lengths_with(joints: [Int], bought_length: BoughtLength, sleeve: Sleeve) -> List<Int>? {
  split = try split_at(lopsided(), Stock { bought_length, sleeve, hoops: 1 }, joints)
  split.sections.map(section => section.length())
}

test "a joint needs half a sleeve of straight pipe on each side, rounded up" {
  expect lengths_with([2674], 6000, 200) == some([2674, 4229])
  expect lengths_with([3229], 6000, 200) == some([3229, 3674])
  expect lengths_with([each(2675, 3000, 3228)], 6000, 200) is none
  expect lengths_with([each(2674, 3229)], 6000, 201) is none
}

test "a section is from 500 mm up to the bought length" {
  expect lengths_with([], 6903, 200) == some([6903]) and lengths_with([], 6902, 200) is none
  expect lengths_with([500, 6403], 5903, 200) == some([500, 5903, 500])
  expect lengths_with([499, 6000], 6000, 200) is none
  expect lengths_with([1000, 6404], 6000, 200) is none
  expect lengths_with([5000, 1000], 6000, 200) is none
}

test "a place at a joint belongs to the earlier section" {
  split = split_at(lopsided(), Stock { bought_length: 6000, sleeve: 200, hoops: 1 }, [2000])
    else panic("it can't be split there")
  expect [0, 2000, 2001, 6903].map(along => split.locate(along)).map(it => (it.number, it.mark))
    == [(1, 0), (1, 2000), (2, 1), (2, 4903)]
}
