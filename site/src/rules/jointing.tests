import random
import ./order { Batch }
import ./plan { Run }
import ./samples { farm_plan, farm_stock, plan_of }
import ./slow_joints { fewest_lengths, fewest_sections, takes_a_sleeve }

// Tries every way to place `count` more joints on multiples of `step`.
fn fewest_on_a_grid(
  plan: Plan,
  stock: Stock,
  saw_cut: SawCut,
  joints: [Int],
  count: Int,
  step: Int,
) -> Int? {
  last = joints.last() else 0
  if plan.pipe_length - last > (count + 1) * stock.bought_length { return none }
  if count == 0 {
    if plan.pipe_length - last < 500 { return none }
    return lengths_needed(sizes_up_to(joints + [plan.pipe_length]), stock, saw_cut)
  }

  var counts = List<Int>()
  for joint in last + 500..=last + stock.bought_length by step {
    if not takes_a_sleeve(plan, stock, joint) { continue }
    counts.push(
      fewest_on_a_grid(plan, stock, saw_cut, joints + [joint], count - 1, step) else continue
    )
  }

  counts.min()
}

// A few short bends, anywhere, which leave the joints far more freedom than most hoops do.
fn loose_job(seed: Int) -> (Plan, Stock) {
  var rng = random.new(seed), runs = List<Run>(), at = 0
  pipe = rng.between(3000, 15_000)
  loop {
    start = at + rng.between(0, pipe / 3)
    at = start + rng.between(80, pipe / 4)
    if at > pipe { break }
    runs += [Run { to: start }, Run { to: at, form: 5000 }]
  }

  longest = if rng.chance(0.2) { 15_000 } else { max(2000, pipe * 3 / 4) }
  bought_length = rng.between(max(2000, pipe / 4), longest)
  (plan_of(runs + [Run { to: pipe }]), Stock { ..farm_stock(seed), bought_length })
}

fn job_for(seed: Int) -> (Plan, Stock) {
  if seed % 2 == 0 { loose_job(seed) } else { (farm_plan(seed), farm_stock(seed)) }
}

fn saw_for(seed: Int) -> SawCut { 1 + seed / 2 % 10 }

test "the joints take a sleeve, and there are as few as there can be" {
  set_time_limit(120s)
  seed = each(0..300)
  (plan, stock) = job_for(seed)
  order = order_for(plan, stock, each(0, saw_for(seed)))
  expect order?.split.sections.size == fewest_sections(plan, stock)
  expect (order else return).split.joints().all(joint => takes_a_sleeve(plan, stock, joint))
}

test "for up to three sections, no joints at any millimeter take fewer lengths" {
  set_time_limit(300s)
  has_saw = each(false, true)
  var checked = List<Int>()
  for seed in 0..120 {
    (plan, stock) = job_for(seed)
    saw_cut = if has_saw { saw_for(seed) } else { 0 }
    order = order_for(plan, stock, saw_cut) else continue
    joints = order.split.joints().size
    if joints > 2 { continue }
    expect order.length_count() == fewest_on_a_grid(plan, stock, saw_cut, [], joints, 1)
    checked.push(joints)
  }

  expect [0, 1, 2].all(joints => checked.count(it => it == joints) >= 5)
}

test "for up to three sections, no other way of cutting them takes fewer lengths" {
  set_time_limit(120s)
  seed = each(0..400)
  (plan, any_stock) = job_for(seed)
  stock = Stock { ..any_stock, hoops: 1 + seed % 13 }
  saw_cut = each(0, saw_for(seed))
  order = order_for(plan, stock, saw_cut) else return
  sizes = order.split.sections.map(section => section.length())
  if sizes.size <= 3 {
    expect order.length_count() == fewest_lengths(sizes, stock, saw_cut)
  }
}

// The middle section is a whole length, so the ends add up to 3,900 mm. If they're about equal,
// they go three to a length, and 30 hoops have only 49.5 lengths of pipe in them.
test "a joint goes in the middle of a straight, where that fills the lengths best" {
  plan = plan_of([Run { to: 3800 }, Run { to: 6100, form: 1500 }, Run { to: 9900 }])
  expect order_for(plan, Stock { bought_length: 6000, sleeve: 200, hoops: 30 }, 0)?.length_count()
    == 50
}

// With no saw, the ends are 3,000 mm, two to a length, and 900 mm, six to a length.
test "a joint moves to leave room for the saw, where that saves lengths" {
  plan = plan_of([Run { to: 3800 }, Run { to: 6100, form: 1500 }, Run { to: 9900 }])
  (saw_cut, long, short) = each((0, 3000, 900), (3, 2998, 902), (10, 2995, 905))
  expect order_for(plan, Stock { bought_length: 6000, sleeve: 200, hoops: 30 }, saw_cut)?.batches
    == [
      Batch { count: 30, cuts: [6000] },
      Batch { count: 15, cuts: List.filled(2, long) },
      Batch { count: 5, cuts: List.filled(6, short) },
    ]
}

// A hoop whose end sections would fill their lengths to within a few saw cuts, which few of the
// others do. Its one bend keeps the joints out of the middle.
fn tight_job(seed: Int) -> (Plan, Stock) {
  var rng = random.new(seed)
  bought_length = rng.between(2000, 4000)
  (first, last) = (bought_length / rng.between(1, 4), bought_length / rng.between(2, 4))
  pipe = first + bought_length + last - rng.between(0, 20)
  from = first + rng.between(100, 300)
  to = first + bought_length - rng.between(120, 300)
  (
    plan_of([Run { to: from }, Run { to, form: 5000 }, Run { to: pipe }]),
    Stock { bought_length, sleeve: 200, hoops: rng.between(1, 100) },
  )
}

test "where the saw decides what fits, no joints at any millimeter take fewer lengths" {
  set_time_limit(120s)
  var moved = 0, dearer = 0
  for seed in 0..150 {
    (plan, stock) = tight_job(seed)
    order = order_for(plan, stock, saw_for(seed)) else panic("it can be joined")
    joints = order.split.joints()
    expect order.length_count() == fewest_on_a_grid(plan, stock, saw_for(seed), [], joints.size, 1)

    unsawn = order_for(plan, stock, 0) else panic("it can be joined")
    if joints != unsawn.split.joints() { moved += 1 }
    if order.length_count() > unsawn.length_count() { dearer += 1 }
  }

  expect moved >= 10 and dearer >= 10
}

test "for four sections, no joints on a coarse grid take fewer lengths" {
  set_time_limit(120s)
  has_saw = each(false, true)
  var checked = 0
  for seed in 0..300 {
    (plan, stock) = job_for(seed)
    saw_cut = if has_saw { saw_for(seed) } else { 0 }
    order = order_for(plan, stock, saw_cut) else continue
    if order.split.sections.size != 4 { continue }
    expect order.length_count()
      <= (fewest_on_a_grid(plan, stock, saw_cut, [], 3, 100) else continue)
    checked += 1
  }

  expect checked >= 20
}
