import ./layout { Racking }
import ./samples { farm_design }

fn searched(design: Design) -> Search {
  var search = Search(design)
  for shape in shapes_to_try() { search.consider(shape) }
  search
}

test "a search finds more tiers at the same span, and changes nothing but the shape" {
  before = work_out(Design {}) else panic("there's no plan")
  search = searched(Design {})
  after = work_out(search.best) else panic("there's no plan")
  expect after.layout.tier_count() == search.tiers and search.tiers > before.layout.tier_count()
  expect after.hoop.span.is_near(before.hoop.span, 25.0) and not after.may_pool_rain()
  expect search.best == Design { shape: search.best.shape }
}

test "a design that can't be bettered is left alone" {
  design =
    each(Design { forms: [] }, Design { racking: Racking { fewest_tiers: 8, most_tiers: 8 } })
  expect searched(design).best == design
}

// A radius of nearly half the sketch's width often puts the feet outside it.
test "no farm's finished feet are moved by more than 15 mm" {
  set_time_limit(120s)
  seed = each(0..32)
  farm = farm_design(seed)
  form = (Sketch(farm.shape, farm.pipe_length).width * 0.45).to_int_clamped()
  design = Design { ..farm, forms: [form] }
  before = work_out(design) else panic("there's no plan")
  var search = Search(design)
  for shapes in shapes_to_try().chunks(12) { search.consider(shapes[seed % 12]) }
  after = work_out(search.best) else panic("there's no plan")
  expect (after.hoop.span.round() - before.hoop.span.round()).abs() <= 15.0
}

test "the sketch's width changes to suit, when that's what it takes to hold more" {
  set_time_limit(120s)

  // The second farm only gains its last tier once a shape has been sketched again, at another
  // width.
  (design, from, to) = each(
    (Design { pipe_length: 12_000, forms: [3600], most_bends: 2 }, 33, 34),
    (Design { pipe_length: 9500, forms: [250] }, 19, 25),
  )
  before = work_out(design) else panic("there's no plan")
  after = work_out(searched(design).best) else panic("there's no plan")
  expect before.layout.tier_count() == from and after.layout.tier_count() == to
  expect after.hoop.span.is_near(before.hoop.span, 15.0)
}

test "a search passes over the shapes that hold more but can't be joined" {
  set_time_limit(120s)
  whole = Design { forms: [2000], most_bends: 3 }
  design = Design { ..whole, bought_length: 3000, sleeve: 500 }
  expect searched(whole).tiers > Search(design).tiers and searched(design).best == design
}

test "a search takes a shape that can be joined, and keeps the finished feet" {
  set_time_limit(120s)
  design = Design { forms: [1500], most_bends: 3, bought_length: 2400, sleeve: 500 }
  before = work_out(design) else panic("there's no plan")
  after = work_out(searched(design).best) else panic("there's no plan")
  expect before.layout.tier_count() == 14 and after.layout.tier_count() == 17
  expect after.build.order() is not none and after.hoop.span.is_near(before.hoop.span, 15.0)
}
