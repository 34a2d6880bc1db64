// Hoops that are simple enough to work out by hand, and shapes and designs of every kind.
import random
import ./cover { Covering }
import ./design { Design }
import ./layout { Racking }
import ./one_piece { plan_for }
import ./plan { Plan, Run, mark_pipe }
import ./sections { Stock }
import ./shape { Preset, Roundness, Shape, Shoulder, highest_rise, lowest_rise, shoulder_near }
import ./sketch { Sketch }

pub fn plan_of(runs: [Run]) -> Plan {
  last = runs.last() else panic("there are no runs")
  mark_pipe(last.to, runs.filter_map(run => run.form), runs.size, runs)
    else panic("a form is missing")
}

// Upright walls of 1,000 mm, under a half circle whose radius is 1,695 mm. That radius is 15 × 113,
// and pi is very nearly 355 / 113, so the arc is a whole number of millimeters.
pub fn tunnel() -> Plan {
  plan_of([Run { to: 1000 }, Run { to: 6325, form: 1695 }, Run { to: 7325 }])
}

// Two legs, of 3,000 mm and 4,000 mm to the corner, at a right angle that's rounded to 226 mm.
pub fn lopsided() -> Plan {
  plan_of([Run { to: 2774 }, Run { to: 3129, form: 226 }, Run { to: 6903 }])
}

// A shape for a test to generate. Each byte goes from one of its limits to the other.
pub data Dials {
  rise: u8,
  peak: u8?,
  left: (u8, u8),
  right: (u8, u8)?,
  roundness: (Roundness, Roundness),
}

pub fn Dials.shape(self) -> Shape {
  Shape {
    rise: between(lowest_rise, highest_rise, @rise),
    peak_place: @peak.map(dial => between(0.2, 0.8, dial)) else 0.5,
    left: shoulder_for(@left),
    right: shoulder_for(@right else @left),
    shoulder_roundness: @roundness.0,
    peak_roundness: @roundness.1,
  }
}

fn shoulder_for(dials: (u8, u8)) -> Shoulder {
  shoulder_near(between(0.3, 1.0, dials.0), between(0.15, 0.95, dials.1))
}

fn between(low: F64, high: F64, dial: u8) -> F64 {
  min(low + (high - low) * F64(dial) / 255.0, high)
}

// A design in which every choice is drawn from a range that a real farm might use.
pub fn farm_design(seed: Int) -> Design {
  var rng = random.new(seed)
  bytes = rng.bytes(6)
  is_mirrored = rng.chance(0.5)
  dials = Dials {
    rise: bytes[0],
    peak: if is_mirrored { none } else { bytes[1] },
    left: (bytes[2], bytes[3]),
    right: if is_mirrored { none } else { (bytes[4], bytes[5]) },
    roundness: (rng.below(101), rng.below(101)),
  }

  fewest_tiers = rng.between(1, 3)
  var design = Design {
    shape: dials.shape(),
    is_mirrored,
    pipe_length: rng.between(4000, 15_000),
    pipe_diameter: rng.between(10, 80),
    forms: [],
    most_bends: rng.between(1, 9),
    racking: Racking {
      rack_width: rng.between(300, 1200),
      leg_height: rng.between(0, 600),
      tier_height: rng.between(150, 600),
      fewest_tiers,
      most_tiers: rng.between(fewest_tiers, 8),
      aisle_width: rng.between(300, 1000),
      headroom: rng.between(500, 2200),
      margin: rng.between(0, 300),
    },
    covering: Covering { opening: rng.between(0, 2000), hem: rng.between(0, 400) },
  }

  for _ in 0..rng.between(1, 5) { design.add_form(rng.between(150, design.pipe_length / 2)) }
  design
}

// Half of these have lengths of under 4 m, which take many sections.
pub fn farm_stock(seed: Int) -> Stock {
  var rng = random.new(seed + 1_000_000)
  Stock {
    bought_length: rng.between(2000, if rng.chance(0.5) { 4000 } else { 9000 }),
    sleeve: rng.between(50, 500),
    hoops: rng.between(1, if rng.chance(0.5) { 12 } else { 100 }),
  }
}

// The design's one-piece marks.
pub fn planned(design: Design) -> Plan? {
  plan_for(design.shape, design.pipe_length, design.forms, design.most_bends)
}

pub fn farm_plan(seed: Int) -> Plan { planned(farm_design(seed)) else panic("there's no plan") }

// A farm that buys lengths. Smooth shapes and a good range of forms leave the fewest straights, so
// many of these have them.
pub fn sectioned_design(seed: Int) -> Design {
  var rng = random.new(seed + 2_000_000), design = farm_design(seed)
  if rng.chance(0.5) { design.start_from(Preset.all[rng.below(Preset.all.size)]) }
  for _ in 0..rng.between(0, 5) { design.add_form(rng.between(150, design.pipe_length / 3)) }
  stock = farm_stock(seed)
  Design { ..design, bought_length: stock.bought_length, sleeve: stock.sleeve, hoops: stock.hoops }
}

// A farm whose forms are all about as wide as its hoop, which is where a fit is hardest to find.
pub fn wide_form_design(seed: Int) -> Design {
  var rng = random.new(seed + 3_000_000), design = Design { ..sectioned_design(seed), forms: [] }
  width = Sketch(design.shape, design.pipe_length).width.to_int_clamped()
  for _ in 0..rng.between(1, 4) { design.add_form(rng.between(width / 3, width * 11 / 20)) }
  design
}

pub fn design_of_any_kind(seed: Int) -> Design {
  if seed % 3 == 0 { sectioned_design(seed) } else { wide_form_design(seed) }
}
