import random
import ./slow_joints { fewest_lengths }

fn expect_true_batches(sizes: [Int], stock: Stock) {
  batches = batches_for(sizes, stock)
  expect batches.sum(batch => batch.count) == lengths_needed(sizes, stock)
  expect batches.all(batch => batch.cuts.sum() <= stock.bought_length)
  expect batches.flat_map(batch => List.filled(batch.count, batch.cuts).flat_map(it => it)).sorted()
    == sizes.flat_map(size => List.filled(stock.hoops, size)).sorted()

  // Lengths that are cut alike share a line.
  expect Set.of(batches.map(batch => batch.cuts.sorted())).size == batches.size
}

test "two sizes are mixed, where cutting the longest first would take more" {
  expect batches_for([2300, 1800], Stock { bought_length: 6000, sleeve: 200, hoops: 4 })
    == [Batch { count: 2, cuts: [2300, 1800, 1800] }, Batch { count: 1, cuts: [2300, 2300] }]
}

test "sections of one size share their lines" {
  expect batches_for([2500, 3000, 2500], Stock { bought_length: 3000, sleeve: 200, hoops: 10 })
    == [Batch { count: 20, cuts: [2500] }, Batch { count: 10, cuts: [3000] }]
}

test "two sizes are cut from the true fewest lengths" {
  set_time_limit(120s)
  var rng = random.new(each(0..1000))
  stock = Stock {
    bought_length: rng.between(2000, 15_000),
    sleeve: 200,
    hoops: rng.between(1, 100),
  }

  sizes =
    List.filled_by(2, _ => rng.between(500, max(500, stock.bought_length / rng.between(1, 8))))
  expect lengths_needed(sizes, stock) == fewest_lengths(sizes, stock)
  expect_true_batches(sizes, stock)
}

test "any sizes are cut into just the sections that are needed" {
  var rng = random.new(each(0..300))
  stock = Stock { bought_length: rng.between(2000, 8000), sleeve: 200, hoops: rng.between(1, 100) }
  sizes = List.filled_by(rng.between(1, 15), _ => 100 * rng.between(5, stock.bought_length / 100))
  expect_true_batches(sizes, stock)
}
