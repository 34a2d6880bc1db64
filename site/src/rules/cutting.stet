// The search for how to cut the bought lengths. It only proposes, and order.stet checks the answer.
//
// The longest sections are cut first, with whatever fits beside them, until just two sizes are
// left. Those are cut from the true fewest lengths. That makes the whole answer the best for a hoop
// of three sections: the middle one can't share a length with another, or two would have done, so
// the longest has at most one size to share with.
//
// Each size here has one saw cut added to it. So has the `whole` of a bought length, since its last
// section needs no room after it.
import ./order { Batch, SawCut }
import ./sections { Stock }

data Need { size: Int, count: Int }

// How many lengths it takes for all the hoops, if each has sections of these sizes.
pub fn lengths_needed(sizes: [Int], stock: Stock, saw_cut: SawCut) -> Int {
  whole = stock.bought_length + saw_cut
  var needs = needs_of(sizes, stock, saw_cut), count = 0
  while needs.size > 2 { count += cut_longest(edit needs, whole).count }
  count + fewest_for(needs, whole)
}

pub fn batches_for(sizes: [Int], stock: Stock, saw_cut: SawCut) -> List<Batch> {
  whole = stock.bought_length + saw_cut
  var needs = needs_of(sizes, stock, saw_cut), batches = List<Batch>()
  while needs.size > 2 { batches.push(cut_longest(edit needs, whole)) }
  while needs.size > 0 { batches.push(cut_best(edit needs, whole)) }
  batches.map(batch => Batch { ..batch, cuts: batch.cuts.map(size => size - saw_cut) })
}

// From the longest size down.
fn needs_of(sizes: [Int], stock: Stock, saw_cut: SawCut) -> List<Need> {
  var needs = List<Need>()
  for section in reverse sizes.sorted() {
    size = section + saw_cut
    if needs.last()?.size != size { needs.push(Need { size, count: 0 }) }
    needs[needs.size - 1].count += stock.hoops
  }

  needs
}

// Cuts `count` lengths, each of which gives `shares[i]` of the sections that `needs[i]` is for.
fn cut(edit needs: List<Need>, shares: [Int], count: Int) -> Batch {
  var cuts = List<Int>()
  for i, share in shares {
    needs[i].count -= count * share
    cuts.grow_by(share, needs[i].size)
  }

  needs.retain(need => need.count > 0)
  Batch { count, cuts }
}

fn most_repeats(needs: [Need], shares: [Int]) -> Int {
  var most = Int.max_value()
  for i, share in shares {
    if share > 0 { most = min(most, needs[i].count / share) }
  }

  most
}

fn cut_longest(edit needs: List<Need>, whole: Int) -> Batch {
  var shares = List<Int>(), room = whole
  for need in needs {
    share = min(need.count, room / need.size)
    shares.push(share)
    room -= share * need.size
  }

  cut(edit needs, shares, most_repeats(needs, shares))
}

// For one size or two, the largest batch that leaves the rest to be cut from the fewest lengths.
fn cut_best(edit needs: List<Need>, whole: Int) -> Batch {
  [long, short] = copy needs else return cut_longest(edit needs, whole)
  fewest = fewest_for(needs, whole)
  var best = List<Int>(), most = 0
  for longs in reverse 0..=min(long.count, whole / long.size) {
    shorts = min(short.count, (whole - longs * long.size) / short.size)
    for count in most + 1..=most_repeats(needs, [longs, shorts]) {
      rest = [
        Need { ..long, count: long.count - count * longs },
        Need { ..short, count: short.count - count * shorts },
      ]
      if count + fewest_for(rest, whole) > fewest { break }
      (best, most) = ([longs, shorts], count)
    }
  }

  if most == 0 {
    panic("some way of cutting a length is part of the best answer")
  }

  cut(edit needs, best, most)
}

// The true fewest lengths for one size or two. If lengths could be bought by the fraction, it would
// take just two ways of cutting them, one rich in each size. With only two sizes, rounding that
// total up is always enough (McCormick, Smallwood and Spieksma, 2001).
fn fewest_for(needs: [Need], whole: Int) -> Int {
  [long, short] = needs else return needs.sum(need => need.count.ceil_div(whole / need.size))
  most_longs = whole / long.size
  var fewest = long.count.ceil_div(most_longs) + short.count.ceil_div(whole / short.size)

  // One more than the most stands for a length that gives the most long sections and nothing else.
  for few in 0..=most_longs {
    for more in few + 1..=most_longs + 1 {
      (a, b) = (way_to_cut(few, long, short, whole), way_to_cut(more, long, short, whole))
      of_a = short.count * b.longs - long.count * b.shorts
      of_b = long.count * a.shorts - short.count * a.longs
      per = a.shorts * b.longs - a.longs * b.shorts
      if of_a >= 0 and of_b >= 0 and per > 0 { fewest = min(fewest, (of_a + of_b).ceil_div(per)) }
    }
  }

  fewest
}

data Way { longs: Int, shorts: Int }

fn way_to_cut(longs: Int, long: Need, short: Need, whole: Int) -> Way {
  room = whole - longs * long.size
  if room < 0 {
    Way { longs: longs - 1, shorts: 0 }
  } else {
    Way { longs, shorts: room / short.size }
  }
}
