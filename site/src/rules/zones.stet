// Where a hoop's joints can go, if it's to have the fewest sections.
import ./plan { Piece }
import ./sections { Stock, longest_bought, shortest_bought, shortest_section }

// Some places along the pipe, with both ends included. A list of zones is in order, and they don't
// touch.
pub data Zone { low: Int, high: Int }

pub fn Zone.has(self, place: Int) -> Bool { @low <= place <= @high }

// For each joint, every place that leaves room for all the others. Returns none if these marks
// can't be joined.
pub fn zones_for_joints(pieces: [Piece], stock: Stock) -> List<List<Zone>>? {
  pipe = pieces.sum(piece => piece.length())
  straights = clear_of_bends(pieces, pipe, stock)

  // A joint has to be within reach of the left foot, and then of the right one.
  var joints = List<List<Zone>>(), ahead = a_section_after([Zone { low: 0, high: 0 }], stock)
  while not ahead.any(zone => zone.has(pipe)) {
    zones = overlap(ahead, straights)
    if zones.is_empty() { return none }
    ahead = a_section_after(zones, stock)
    joints.push(zones)
  }

  var later: List<Zone> = [Zone { low: pipe, high: pipe }]
  for i in reverse 0..joints.size {
    later = overlap(joints[i], widened(later, -stock.bought_length, -shortest_section))
    joints[i] = later
  }

  joints
}

pub fn can_join(pieces: [Piece], stock: Stock) -> Bool {
  zones_for_joints(pieces, stock) is not none
}

fn clear_of_bends(pieces: [Piece], pipe: Int, stock: Stock) -> List<Zone> {
  var zones = List<Zone>(), low = 0
  for bend in pieces.filter(piece => piece.form is not none) {
    zones.push(Zone { low, high: bend.from - stock.half_sleeve() })
    low = bend.to + stock.half_sleeve()
  }

  (zones + [Zone { low, high: pipe }]).filter(zone => zone.low <= zone.high)
}

// Where a section can end, if it starts in one of these zones.
pub fn a_section_after(zones: [Zone], stock: Stock) -> List<Zone> {
  widened(zones, shortest_section, stock.bought_length)
}

fn widened(zones: [Zone], least: Int, most: Int) -> List<Zone> {
  var joined = List<Zone>()
  for zone in zones {
    if joined.last() is some(last) and zone.low + least <= last.high + 1 {
      joined[joined.size - 1].high = zone.high + most
    } else {
      joined.push(Zone { low: zone.low + least, high: zone.high + most })
    }
  }

  joined
}

pub fn overlap(zones: [Zone], others: [Zone]) -> List<Zone> {
  var shared = List<Zone>()
  for zone in zones {
    for other in others {
      (low, high) = (max(zone.low, other.low), min(zone.high, other.high))
      if low <= high { shared.push(Zone { low, high }) }
    }
  }

  shared
}

// The shortest bought length from which these marks could be joined, with this sleeve.
pub fn shortest_that_joins(pieces: [Piece], stock: Stock) -> Int {
  // A length that's as long as the pipe always can, and no pipe is longer than the longest.
  var too_short = shortest_bought - 1, enough = longest_bought
  while enough - too_short > 1 {
    middle = (too_short + enough) / 2
    if can_join(pieces, Stock { ..stock, bought_length: middle }) {
      enough = middle
    } else {
      too_short = middle
    }
  }

  enough
}
