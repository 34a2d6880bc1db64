// Hoops that are simple enough to work out by hand, and shapes of every kind.
import ./plan { Plan, Run, mark_pipe }
import ./shape { Roundness, Shape, Shoulder, highest_rise, lowest_rise, shoulder_near }

pub fn plan_of(runs: [Run]) -> Plan {
  last = runs.last() else panic("there are no runs")
  mark_pipe(last.to, runs.filter_map(run => run.form), runs.size, runs)
    else panic("a form is missing")
}

// Upright walls of 1,000 mm, under a half circle whose radius is 1,695 mm. That radius is 15 × 113,
// and pi is very nearly 355 / 113, so the arc is a whole number of millimeters.
pub fn tunnel() -> Plan {
  plan_of([Run { to: 1000 }, Run { to: 6325, form: 1695 }, Run { to: 7325 }])
}

// Two legs, of 3,000 mm and 4,000 mm to the corner, at a right angle that's rounded to 226 mm.
pub fn lopsided() -> Plan {
  plan_of([Run { to: 2774 }, Run { to: 3129, form: 226 }, Run { to: 6903 }])
}

// A shape for a test to generate. Each byte goes from one of its limits to the other.
pub data Dials {
  rise: u8,
  peak: u8?,
  left: (u8, u8),
  right: (u8, u8)?,
  roundness: (Roundness, Roundness),
}

pub fn Dials.shape(self) -> Shape {
  Shape {
    rise: between(lowest_rise, highest_rise, @rise),
    peak_place: @peak.map(dial => between(0.2, 0.8, dial)) else 0.5,
    left: shoulder_for(@left),
    right: shoulder_for(@right else @left),
    shoulder_roundness: @roundness.0,
    peak_roundness: @roundness.1,
  }
}

fn shoulder_for(dials: (u8, u8)) -> Shoulder {
  shoulder_near(between(0.3, 1.0, dials.0), between(0.15, 0.95, dials.1))
}

fn between(low: F64, high: F64, dial: u8) -> F64 {
  min(low + (high - low) * F64(dial) / 255.0, high)
}
