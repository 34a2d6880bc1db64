// The search for the joints that take the fewest bought lengths. It places them from the left foot
// on, and only proposes: sections.stet and order.stet check the answer.
import ./cutting { batches_for, lengths_needed }
import ./order { Order, SawCut, order_of }
import ./plan { Plan }
import ./sections { Stock, shortest_section, split_at }
import ./zones { Zone, a_section_after, can_join, overlap, zones_for_joints }

// With more than three sections, this many ways to place the joints so far are followed up.
const most_trials = 16

// Returns none if these marks can't be joined.
pub fn order_for(plan: Plan, stock: Stock, saw_cut: SawCut) -> Order? {
  claim (result is not none) == can_join(plan.pieces, stock)
  claim if result is some(order) {
    order.split.plan == plan and order.split.stock == stock and order.saw_cut == saw_cut
  }

  zones = try zones_for_joints(plan.pieces, stock)
  job = Job { zones, pipe: plan.pipe_length, stock, saw_cut }
  split = split_at(plan, stock, job.best_joints()) else panic("every joint is in its zone")
  batches = batches_for(split.sections.map(section => section.length()), stock, saw_cut)
  some(order_of(split, saw_cut, batches) else panic("the batches give just these sections"))
}

data Job { zones: List<List<Zone>>, pipe: Int, stock: Stock, saw_cut: SawCut }

fn Job.best_joints(self) -> List<Int> {
  var trials: List<List<Int>> = [[]]
  for _ in @zones {
    trials = trials.flat_map(joints => @worth_trying_after(joints).map(next => joints + [next]))
    trials = trials.map(joints => (@cost_of(joints), joints)).sorted().map(it => it.1)
    if @zones.size > 2 { trials.truncate(most_trials) }
  }

  trials[0]
}

fn Job.zones_after(self, joints: [Int]) -> List<Zone> {
  last = joints.last() else 0
  overlap(@zones[joints.size], a_section_after([Zone { low: last, high: last }], @stock))
}

// The lengths that it takes, if the other joints are each as late as they can be. A tie goes to the
// most uneven sections, which use more lengths whole and leave longer offcuts.
fn Job.cost_of(self, first_joints: [Int]) -> (Int, Int) {
  var joints = first_joints + []
  while joints.size < @zones.size {
    joints.push(@zones_after(joints).last()?.high else panic("a zone leaves room for the rest"))
  }

  sizes = sizes_up_to(joints + [@pipe])
  (lengths_needed(sizes, @stock, @saw_cut), -sizes.sum(size => size * size))
}

fn sizes_up_to(ends: [Int]) -> List<Int> {
  List.filled_by(ends.size, i => ends[i] - (if i == 0 { 0 } else { ends[i - 1] }))
}

// A joint can slide, at no cost, until something stops it: a zone's end, the next section's limits,
// or a bought length that's cut with nothing to spare. For up to three sections, one of the places
// where that happens is always among the best.
fn Job.worth_trying_after(self, joints: [Int]) -> List<Int> {
  (last, whole) = (joints.last() else 0, @stock.bought_length)
  zones = @zones_after(joints)
  var places = zones.flat_map(zone => [zone.low, zone.high])
  if @zones.get(joints.size + 1) is some(next) {
    places += next.flat_map(zone => [zone.high - whole, zone.high - shortest_section])
  }

  // A length may be filled with some of this section, beside some of an earlier one. Or it may be
  // beside some pairs of this one and a later one, when all the others that are to come are whole.
  // As in cutting.stet, each section and the length have one saw cut added.
  pair = max(@pipe - last - (@zones.size - joints.size - 1) * whole, 2 * shortest_section)
  (full, least) = (whole + @saw_cut, shortest_section + @saw_cut)
  for other in sizes_up_to(joints).map(size => size + @saw_cut) + [pair + 2 * @saw_cut] {
    for room in List.filled_by(full / other + 1, count => full - count * other) {
      places += List.filled_by(room / least, i => last + room / (i + 1) - @saw_cut)
    }
  }

  Set.of(places.filter(place => zones.any(zone => zone.has(place)))).keys()
}
