// What to buy for all the hoops, and how to cut it.
import ./sections { Split }

// What the saw takes from a length at each cut. It's no part of a Stock, so that the bends, which
// are chosen for a Stock, can't depend on it.
pub type SawCut = Int where 0 <= it <= 10

// Some bought lengths that are cut alike. `cuts` has the sections that each gives, longest first.
pub data Batch { count: Int, cuts: List<Int> }

pub type Order {
  pub readonly split: Split,
  pub readonly saw_cut: SawCut,
  pub readonly batches: List<Batch>,
}
  // It yields exactly the sections of all the hoops: of any size, as many as they need, or none.
  claim every size: Int { yield_of(@batches, size) == need_for(@split, size) }
  // Every length is used, and has room for its sections with a saw cut between each and the next.
  claim every batch in @batches {
    batch.count > 0
      and batch.cuts.size > 0
      and batch.cuts.sum() + (batch.cuts.size - 1) * @saw_cut <= @split.stock.bought_length
  }
  claim every batch in @batches { batch.cuts.all(cut => cut > 0) }

spec fn yield_of(batches: [Batch], size: Int) -> Int {
  batches.sum(batch => batch.count * batch.cuts.count(cut => cut == size))
}

spec fn need_for(split: Split, size: Int) -> Int {
  split.stock.hoops * split.sections.count(section => section.to - section.from == size)
}

// Returns none if the batches don't give just these sections, or can't be cut.
pub fn order_of(split: Split, saw_cut: SawCut, batches: [Batch]) -> Order? {
  claim if result is some(order) {
    order.split == split and order.saw_cut == saw_cut and order.batches == batches
  }

  for batch in batches {
    if batch.count <= 0 or batch.cuts.is_empty() { return none }
    sawdust = (batch.cuts.size - 1) * saw_cut
    if batch.cuts.sum() + sawdust > split.stock.bought_length { return none }
    if not batch.cuts.all(cut => split.sections.any(it => it.length() == cut)) { return none }
  }

  if not split.sections.all(it => gives_exactly(batches, split, it.length())) { return none }

  prove every size: Int { yield_of(batches, size) == need_for(split, size) } by {
    if not split.sections.any(it => it.to - it.from == size) {
      yields_none(batches, size)
      prove need_for(split, size) == 0
    }
  }

  Order { split, saw_cut, batches }
}

fn gives_exactly(batches: [Batch], split: Split, size: Int) -> Bool {
  claim result == (yield_of(batches, size) == need_for(split, size))

  batches.sum(batch => batch.count * batch.cuts.count(cut => cut == size))
    == split.stock.hoops * split.sections.count(section => section.to - section.from == size)
}

proof fn yields_none(batches: [Batch], size: Int) {
  require every batch in batches { not batch.cuts.has(size) }
  claim yield_of(batches, size) == 0

  if batches.size > 0 { yields_none(batches[1..], size) }
}

pub fn Order.length_count(self) -> Int { @batches.sum(batch => batch.count) }

pub fn Order.sleeve_count(self) -> Int { @split.stock.hoops * (@split.sections.size - 1) }
