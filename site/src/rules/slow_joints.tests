// The ticket's rules for joints, tried a millimeter at a time. This calls none of the code that it
// checks.
import ./plan { Plan }
import ./sections { Stock }

pub fn takes_a_sleeve(plan: Plan, stock: Stock, joint: Int) -> Bool {
  half = stock.sleeve.ceil_div(2)
  plan.pieces.any(piece => piece.form is none and piece.from + half <= joint <= piece.to - half)
}

// Returns none if the marks can't be joined.
pub fn fewest_sections(plan: Plan, stock: Stock) -> Int? {
  pipe = plan.pipe_length
  var ends: List<Int> = [0]
  for count in 1..=pipe / 500 {
    is_reached = List.filled_by(pipe + 1, place => {
      nearest = ends.get(ends.partition_point(end => end < place - stock.bought_length))
      nearest is some(end) and place - end >= 500
    })

    if is_reached[pipe] { return count }
    ends = List.filled_by(pipe, i => i).filter(it => is_reached[it] and takes_a_sleeve(plan, stock, it))
  }

  none
}
