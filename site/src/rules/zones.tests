import ./plan { Run }
import ./samples { farm_plan, farm_stock, lopsided, plan_of, tunnel }
import ./slow_joints { fewest_sections }

test "a joint can be on either side of a bend, as far as the bought length allows" {
  zones = zones_for_joints(lopsided().pieces, Stock { bought_length: 6000, sleeve: 200, hoops: 1 })
  expect zones == some([[Zone { low: 903, high: 2674 }, Zone { low: 3229, high: 6000 }]])
}

test "a bend has to fit in a length, with half a sleeve at each end" {
  expect can_join(tunnel().pieces, Stock { bought_length: 5525, sleeve: 200, hoops: 1 })
  expect not can_join(tunnel().pieces, Stock { bought_length: 5524, sleeve: 200, hoops: 1 })
  expect shortest_that_joins(tunnel().pieces, Stock { bought_length: 3000, sleeve: 200, hoops: 1 })
    == 5525
}

test "a leg that would leave under 500 mm can't have a joint" {
  leg = each(599, 600)
  plan = plan_of([Run { to: leg }, Run { to: 2400, form: 900 }])
  expect can_join(plan.pieces, Stock { bought_length: 2000, sleeve: 200, hoops: 1 }) == (leg == 600)
}

test "there are as few sections as a search of every millimeter finds" {
  set_time_limit(120s)
  counts = List.filled_by(400, seed => {
    (plan, stock) = (farm_plan(seed), farm_stock(seed))
    count = zones_for_joints(plan.pieces, stock).map(joints => joints.size + 1)
    expect count == fewest_sections(plan, stock)
    count else 0
  })

  expect List.filled_by(8, i => i).all(count => counts.has(count))
}
