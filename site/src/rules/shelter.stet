// All that follows from a design.
import ./cover { Cover, cover_for }
import ./design { Design }
import ./hoop { Hoop }
import ./layout { Layout, Space }
import ./marking { plan_for }
import ./packing { pack }
import ./plan { Plan }
import ./sketch { Sketch }

pub data Shelter { plan: Plan, hoop: Hoop, layout: Layout, cover: Cover? }

// Returns none if the farm's forms can't make a hoop of this pipe.
pub fn work_out(design: Design) -> Shelter? {
  // A plan and a layout each keep their own rules. These say that it's for what the grower chose.
  claim if result is some(shelter) {
    shelter.plan.pipe_length == design.pipe_length
      and shelter.plan.forms == design.forms
      and shelter.plan.most_bends == design.most_bends
      and shelter.layout.racking == design.racking
      and shelter.layout.space.diameter == design.pipe_diameter
  }

  plan = try plan_for(design.shape, design.pipe_length, design.forms, design.most_bends)
  hoop = Hoop(plan)
  space = Space { outline: hoop.outline(), diameter: design.pipe_diameter }
  cover = cover_for(hoop, design.pipe_diameter, design.covering)
  Shelter { plan, hoop, layout: pack(space, design.racking), cover }
}

// The farthest that any part of the sketch is from the pipe.
pub fn Shelter.stray_from(self, sketch: Sketch) -> F64 {
  sketch.poses.map(pose => @hoop.distance_to(pose.at)).max() else panic("a sketch is never empty")
}

// The square meters of growing bed in each meter of the shelter's length.
pub fn Shelter.bed_area(self) -> F64 {
  F64(@layout.tier_count() * @layout.racking.rack_width) / 1000.0
}

// A rule of thumb: film sags and holds water where over a meter of it is within 5 degrees of level.
pub fn Shelter.may_pool_rain(self) -> Bool {
  @hoop.length_flatter_than((5.0).to_radians()) > 1000.0
}
