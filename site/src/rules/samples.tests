// Hoops that are simple enough to work out by hand.
import ./plan { Plan, Run, mark_pipe }

pub fn plan_of(runs: [Run]) -> Plan {
  last = runs.last() else panic("there are no runs")
  mark_pipe(last.to, runs.filter_map(run => run.form), runs) else panic("a form is missing")
}

// Upright walls of 1,000 mm, under a half circle whose radius is 1,695 mm. That radius is 15 × 113,
// and pi is very nearly 355 / 113, so the arc is a whole number of millimeters.
pub fn tunnel() -> Plan {
  plan_of([Run { to: 1000 }, Run { to: 6325, form: 1695 }, Run { to: 7325 }])
}

// Two legs, of 3,000 mm and 4,000 mm to the corner, at a right angle that's rounded to 226 mm.
pub fn lopsided() -> Plan {
  plan_of([Run { to: 2774 }, Run { to: 3129, form: 226 }, Run { to: 6903 }])
}
