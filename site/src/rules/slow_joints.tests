// The rules for joints and for cutting, as README.md gives them, tried a millimeter at a time. This
// calls none of the code that it checks.
import ./plan { Plan }
import ./sections { Stock }

pub fn takes_a_sleeve(plan: Plan, stock: Stock, joint: Int) -> Bool {
  half = stock.sleeve.ceil_div(2)
  plan.pieces.any(piece => piece.form is none and piece.from + half <= joint <= piece.to - half)
}

// Returns none if the marks can't be joined.
pub fn fewest_sections(plan: Plan, stock: Stock) -> Int? {
  pipe = plan.pipe_length
  var ends: List<Int> = [0]
  for count in 1..=pipe / 500 {
    is_reached = List.filled_by(pipe + 1, place => {
      nearest = ends.get(ends.partition_point(end => end < place - stock.bought_length))
      nearest is some(end) and place - end >= 500
    })

    if is_reached[pipe] { return count }
    ends =
      List.filled_by(pipe, i => i).filter(it => is_reached[it] and takes_a_sleeve(plan, stock, it))
  }

  none
}

// What's left of a piece of pipe once a section is sawn from it, or none if it's too short for
// that.
fn after_sawing(pipe: Int, section: Int, saw_cut: Int) -> Int? {
  if section > pipe { return none }
  beyond = pipe - section
  beyond - min(saw_cut, beyond)
}

// Saws the sections off one after another. Returns none if one would come out short.
pub fn offcut_by_hand(length: Int, sections: [Int], saw_cut: Int) -> Int? {
  var left = length
  for section in sections { left = try after_sawing(left, section, saw_cut) }
  left
}

// Every way to fill one length, as how many it gives of each size.
fn ways_to_fill(sizes: [Int], room: Int, saw_cut: Int) -> List<List<Int>> {
  size = sizes.first() else return [[]]
  var ways = List<List<Int>>(), count = 0, left = room
  loop {
    // Of the last size, it gives all that it can.
    if sizes.size == 1 { ways.clear() }
    for rest in ways_to_fill(sizes[1..], left, saw_cut) { ways.push([count] + rest) }
    left = after_sawing(left, size, saw_cut) else return ways
    count += 1
  }
}

// Tries every way to cut one more length, until nothing is wanted.
pub fn fewest_lengths(sizes: [Int], stock: Stock, saw_cut: Int) -> Int {
  ways = ways_to_fill(sizes, stock.bought_length, saw_cut)
  var wanted: List<List<Int>> = [List.filled(sizes.size, Int(stock.hoops))], count = 0
  var seen = Set<List<Int>>()
  while not wanted.any(it => it.sum() == 0) {
    var next = List<List<Int>>()
    for before in wanted {
      for way in ways {
        after = List.filled_by(sizes.size, i => max(0, before[i] - way[i]))
        if not seen.has(after) {
          seen.add(after)
          next.push(after)
        }
      }
    }

    wanted = next
    count += 1
  }

  count
}
