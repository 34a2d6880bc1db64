// The ticket's rules for joints, tried a millimeter at a time. This calls none of the code that it
// checks.
import ./plan { Plan }
import ./sections { Stock }

pub fn takes_a_sleeve(plan: Plan, stock: Stock, joint: Int) -> Bool {
  half = stock.sleeve.ceil_div(2)
  plan.pieces.any(piece => piece.form is none and piece.from + half <= joint <= piece.to - half)
}

// Returns none if the marks can't be joined.
pub fn fewest_sections(plan: Plan, stock: Stock) -> Int? {
  pipe = plan.pipe_length
  var ends: List<Int> = [0]
  for count in 1..=pipe / 500 {
    is_reached = List.filled_by(pipe + 1, place => {
      nearest = ends.get(ends.partition_point(end => end < place - stock.bought_length))
      nearest is some(end) and place - end >= 500
    })

    if is_reached[pipe] { return count }
    ends =
      List.filled_by(pipe, i => i).filter(it => is_reached[it] and takes_a_sleeve(plan, stock, it))
  }

  none
}

// Every way to fill one length, as how many it gives of each size.
fn ways_to_fill(sizes: [Int], room: Int) -> List<List<Int>> {
  size = sizes.first() else return [[]]
  if sizes.size == 1 { return [[room / size]] }
  var ways = List<List<Int>>()
  for count in 0..=room / size {
    for rest in ways_to_fill(sizes[1..], room - count * size) { ways.push([count] + rest) }
  }

  ways
}

// Tries every way to cut one more length, until nothing is wanted.
pub fn fewest_lengths(sizes: [Int], stock: Stock) -> Int {
  ways = ways_to_fill(sizes, stock.bought_length)
  var wanted: List<List<Int>> = [List.filled(sizes.size, Int(stock.hoops))], count = 0
  var seen = Set<List<Int>>()
  while not wanted.any(it => it.sum() == 0) {
    var next = List<List<Int>>()
    for before in wanted {
      for way in ways {
        after = List.filled_by(sizes.size, i => max(0, before[i] - way[i]))
        if not seen.has(after) {
          seen.add(after)
          next.push(after)
        }
      }
    }

    wanted = next
    count += 1
  }

  count
}
