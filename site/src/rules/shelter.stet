// All that follows from a design.
import ./cover { Cover, Covering, cover_for }
import ./design { Design }
import ./hoop { Hoop }
import ./layout { Diameter, Layout, Racking, Space }
import ./marking { plan_for }
import ./packing { pack }
import ./plan { Plan }

pub type Shelter {
  pub readonly plan: Plan,
  pub readonly hoop: Hoop,
  pub readonly layout: Layout,
  pub readonly cover: Cover?,
}
  // The hoop is traced from this plan's marks, and it's that hoop's outline that the racks clear.
  claim identical(@hoop, Hoop(@plan))
  claim @layout.space.outline == @hoop.outline()
  // The sheet lists the hoop's pieces, and measures from its left foot.
  claim @hoop.stretches.map(stretch => stretch.piece) == @plan.pieces
  claim @layout.space.outline.spots[0].x == @hoop.left_foot * 1000
  claim @layout.space.outline.spots[0].y == 0

pub fn Shelter.new(
  take plan: Plan,
  diameter: Diameter,
  racking: Racking,
  covering: Covering,
) -> Shelter {
  hoop = Hoop(plan)
  layout = pack(Space { outline: hoop.outline(), diameter }, racking)
  cover = cover_for(hoop, diameter, covering)
  Shelter { plan, hoop, layout, cover }
}

// Returns none if the farm's forms can't make a hoop of this pipe.
pub fn work_out(design: Design) -> Shelter? {
  // A plan and a layout each keep their own rules. These say that it's for what the grower chose.
  claim if result is some(shelter) {
    shelter.plan.pipe_length == design.pipe_length
      and shelter.plan.forms == design.forms
      and shelter.plan.most_bends == design.most_bends
      and shelter.layout.racking == design.racking
      and shelter.layout.space.diameter == design.pipe_diameter
      and shelter.cover == cover_for(shelter.hoop, design.pipe_diameter, design.covering)
  }

  plan = try plan_for(design.shape, design.pipe_length, design.forms, design.most_bends)
  Shelter(plan, design.pipe_diameter, design.racking, design.covering)
}

// The square meters of growing bed in each meter of the shelter's length.
pub fn Shelter.bed_area(self) -> F64 {
  F64(@layout.tier_count() * @layout.racking.rack_width) / 1000.0
}

// A rule of thumb: film sags and holds water where over a meter of it is within 5 degrees of level.
pub fn Shelter.may_pool_rain(self) -> Bool {
  @hoop.length_flatter_than((5.0).to_radians()) > 1000.0
}
