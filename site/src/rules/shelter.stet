// All that follows from a design.
import ./cover { Cover, Covering, cover_for }
import ./design { Design }
import ./hoop { Hoop }
import ./jointing { order_for }
import ./layout { Diameter, Layout, Racking, Space }
import ./one_piece { plan_for }
import ./order { Order, SawCut }
import ./packing { pack }
import ./plan { Plan }
import ./rebending { bend_for_joints, no_fewer_forms_will_do }
import ./sections { Stock }
import ./zones { can_join }
import ./shape { Shape }

// How each hoop is put together. A rebent one had its bends changed to make room for the joints.
// One that can't be joined is shown as if it were one piece.
pub type Build = one_piece | joined(Order) | rebent(Order) | unjoinable(Stock)

pub type Shelter {
  pub readonly plan: Plan,
  pub readonly hoop: Hoop,
  pub readonly layout: Layout,
  pub readonly cover: Cover?,
  pub readonly build: Build,
}
  // The sections and the order are for these very marks.
  claim if @build.order() is some(order) { order.split.plan == @plan }
  // The hoop is traced from this plan's marks, and it's that hoop's outline that the racks clear.
  claim identical(@hoop, Hoop(@plan))
  claim @layout.space.outline == @hoop.outline()
  // The sheet lists the hoop's pieces, and measures from its left foot.
  claim @hoop.stretches.map(stretch => stretch.piece) == @plan.pieces
  claim @layout.space.outline.spots[0].x == @hoop.left_foot * 1000
  claim @layout.space.outline.spots[0].y == 0

pub fn Build.order(self) -> Order? {
  if self is :joined(order) | :rebent(order) { order } else { none }
}

pub fn Shelter.new(
  take plan: Plan,
  diameter: Diameter,
  racking: Racking,
  covering: Covering,
  take build: Build = :one_piece,
) -> Shelter {
  proved require if build.order() is some(order) { order.split.plan == plan }

  hoop = Hoop(plan)
  layout = pack(Space { outline: hoop.outline(), diameter }, racking)
  cover = cover_for(hoop, diameter, covering)
  Shelter { plan, hoop, layout, cover, build }
}

// Returns none if the farm's forms can't make a hoop of this pipe.
pub fn work_out(design: Design) -> Shelter? {
  // A plan and a layout each keep their own rules. These say that it's for what the grower chose.
  claim if result is some(shelter) {
    shelter.plan.pipe_length == design.pipe_length
      and shelter.plan.forms == design.forms
      and shelter.plan.most_bends == design.most_bends
      and shelter.layout.racking == design.racking
      and shelter.layout.space.diameter == design.pipe_diameter
      and shelter.cover == cover_for(shelter.hoop, design.pipe_diameter, design.covering)
  }

  claim if result is some(shelter) and design.shape.is_symmetric() { shelter.plan.is_symmetric() }
  claim if result?.build.order() is some(order) { order.saw_cut == design.saw_cut }

  spec whole = plan_for(design.shape, design.pipe_length, design.forms, design.most_bends)
  claim (result is none) == (whole is none)
  claim if result is some(shelter) and whole is some(marks) { is_built_for(shelter, design, marks) }

  // The bends and the racks follow from these choices alone.
  claim if result is some(shelter) and whole is some(marks) {
    shelter.plan == bends_for(design.shape, marks, design.stock())
      and shelter.layout == pack(shelter.layout.space, design.racking)
  }

  marks = try plan_for(design.shape, design.pipe_length, design.forms, design.most_bends)
  build = build_for(design, marks)
  plan = build.order()?.split.plan else marks
  Shelter(plan, design.pipe_diameter, design.racking, design.covering, build: build)
}

// `whole` has the marks of the one-piece hoop.
spec fn is_built_for(shelter: Shelter, design: Design, whole: Plan) -> Bool {
  match shelter.build {
    :one_piece => design.bought_length is none and shelter.plan == whole
    :joined(order) => design.stock() == order.split.stock and shelter.plan == whole
    :rebent(order) => {
      design.stock() == order.split.stock
        and not can_join(whole.pieces, order.split.stock)
        and (shelter.hoop.span - Hoop(whole).span).abs() <= 15.0
    }
    :unjoinable(stock) => {
      design.stock() == stock
        and shelter.plan == whole
        and not can_join(whole.pieces, stock)
        and no_fewer_forms_will_do(design.shape, whole, stock)
    }
  }
}

spec fn bends_for(shape: Shape, whole: Plan, bought: Stock?) -> Plan {
  stock = bought else return whole
  if can_join(whole.pieces, stock) {
    whole
  } else {
    bend_for_joints(shape, whole, stock) else whole
  }
}

fn build_for(design: Design, whole: Plan) -> Build {
  stock = design.stock() else return :one_piece
  if order_for(whole, stock, design.saw_cut) is some(order) { return :joined(order) }
  plan = bend_for_joints(design.shape, whole, stock) else return :unjoinable(stock)
  :rebent(
    order_for(plan, stock, design.saw_cut) else panic("it was bent so that it could be joined")
  )
}

// The harm: a grower enters their saw's cut, and the hoops that they've bent no longer match.
pub proof fn the_saw_changes_no_hoop(design: Design, saw_cut: SawCut) {
  claim if work_out(design) returns before
      and work_out(Design { ..design, saw_cut }) returns after {
    after?.plan == before?.plan
      and after?.layout == before?.layout
      and after?.cover == before?.cover
  }
}

// The square meters of growing bed in each meter of the shelter's length.
pub fn Shelter.bed_area(self) -> F64 {
  F64(@layout.tier_count() * @layout.racking.rack_width) / 1000.0
}

// A rule of thumb: film sags and holds water where over a meter of it is within 5 degrees of level.
pub fn Shelter.may_pool_rain(self) -> Bool {
  @hoop.length_flatter_than((5.0).to_radians()) > 1000.0
}
