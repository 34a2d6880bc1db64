import random
import ./slow_joints { fewest_lengths, offcut_by_hand }

fn expect_true_batches(sizes: [Int], stock: Stock, saw_cut: SawCut) {
  batches = batches_for(sizes, stock, saw_cut)
  expect batches.sum(batch => batch.count) == lengths_needed(sizes, stock, saw_cut)
  expect batches.all(batch => offcut_by_hand(stock.bought_length, batch.cuts, saw_cut) is not none)
  expect batches.flat_map(batch => List.filled(batch.count, batch.cuts).flat_map(it => it)).sorted()
    == sizes.flat_map(size => List.filled(stock.hoops, size)).sorted()

  // Lengths that are cut alike share a line.
  expect Set.of(batches.map(batch => batch.cuts.sorted())).size == batches.size
}

test "two sizes are mixed, where cutting the longest first would take more" {
  expect batches_for([2300, 1800], Stock { bought_length: 6000, sleeve: 200, hoops: 4 }, 0)
    == [Batch { count: 2, cuts: [2300, 1800, 1800] }, Batch { count: 1, cuts: [2300, 2300] }]
}

test "sections of one size share their lines" {
  expect batches_for([2500, 3000, 2500], Stock { bought_length: 3000, sleeve: 200, hoops: 10 }, 0)
    == [Batch { count: 20, cuts: [2500] }, Batch { count: 10, cuts: [3000] }]
}

test "sections share a length only if the saw fits between them" {
  stock = Stock { bought_length: 6000, sleeve: 200, hoops: 6 }
  expect batches_for([1998], stock, 3) == [Batch { count: 2, cuts: [1998, 1998, 1998] }]
  expect batches_for([1998], stock, 4) == [Batch { count: 3, cuts: [1998, 1998] }]
  expect batches_for([6000], stock, 10) == [Batch { count: 6, cuts: [6000] }]
}

test "two sizes are cut from the true fewest lengths" {
  set_time_limit(120s)
  var rng = random.new(each(0..1000))
  stock = Stock {
    bought_length: rng.between(2000, 15_000),
    sleeve: 200,
    hoops: rng.between(1, 100),
  }

  sizes =
    List.filled_by(2, _ => rng.between(500, max(500, stock.bought_length / rng.between(1, 8))))
  for saw_cut in [0, rng.between(1, 10)] {
    expect lengths_needed(sizes, stock, saw_cut) == fewest_lengths(sizes, stock, saw_cut)
    expect_true_batches(sizes, stock, saw_cut)
  }
}

test "any sizes are cut into just the sections that are needed" {
  var rng = random.new(each(0..300))
  stock = Stock { bought_length: rng.between(2000, 8000), sleeve: 200, hoops: rng.between(1, 100) }
  sizes = List.filled_by(rng.between(1, 15), _ => 100 * rng.between(5, stock.bought_length / 100))
  for saw_cut in [0, rng.between(1, 10)] { expect_true_batches(sizes, stock, saw_cut) }
}
