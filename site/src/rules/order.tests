import ./samples { lopsided }
import ./sections { Stock, split_at }

// Three hoops, each of 2,000 mm and 4,903 mm.
fn order_with(batches: [Batch], bought_length: Int = 6000, saw_cut: SawCut = 0) -> Order? {
  order_of(
    try split_at(lopsided(), Stock { bought_length, sleeve: 200, hoops: 3 }, [2000]),
    saw_cut,
    batches,
  )
}

const long_ones = Batch { count: 3, cuts: [4903] }

test "an order counts its lengths, and a sleeve for each joint of each hoop" {
  order = order_with([long_ones, Batch { count: 1, cuts: [2000, 2000, 2000] }])
  expect order?.length_count() == 4 and order?.sleeve_count() == 3
}

test "an order can't give too few sections, too many, or any of another size" {
  short_ones = each(
    Batch { count: 1, cuts: [2000, 2000] },
    Batch { count: 2, cuts: [2000, 2000] },
    Batch { count: 3, cuts: [2000, 700] },
  )
  expect order_with([long_ones, short_ones]) is none
}

test "an order can't take more from a length than it has" {
  batches = [Batch { count: 3, cuts: [4903, 2000] }]
  expect order_with(batches, bought_length: 6903) is not none
  expect order_with(batches, bought_length: 6902) is none
}

test "the saw needs room between a length's sections, but not after the last" {
  batches = [long_ones, Batch { count: 1, cuts: [2000, 2000, 2000] }]
  expect order_with(batches, bought_length: 6006, saw_cut: 3) is not none
  expect order_with(batches, bought_length: 6005, saw_cut: 3) is none
}
