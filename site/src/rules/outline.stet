// The space under a hoop, as a polygon in whole micrometers, so that what clears it is exact.

pub const per_mm = 1000

pub data Spot { x: Int, y: Int }

pub fn spot_at_mm(x: Int, y: Int) -> Spot { Spot { x: x * per_mm, y: y * per_mm } }

// The edges run from the left foot to the right one, so the inside is on each one's right.
// `length` is rounded up, which can only make a spot seem nearer to the edge than it is.
type Edge { from: Spot, across: Int, up: Int, length: Int }
  claim @length > 0 and @length * @length >= @across * @across + @up * @up

fn Edge.new(from: Spot, to: Spot) -> Edge {
  claim result.from == from and result.across == to.x - from.x and result.up == to.y - from.y

  (across, up) = (to.x - from.x, to.y - from.y)
  squared = across * across + up * up
  var length = max(1, F64(squared).sqrt().to_int_clamped(0, 1 << 31))
  while length * length < squared { length += 1 }
  Edge { from, across, up, length }
}

// How far inside the edge's line a spot is, times the edge's true length.
fn Edge.depth(self, spot: Spot) -> Int { @up * (spot.x - @from.x) - @across * (spot.y - @from.y) }

// The edges join the spots, with none left out. An outline with no edges would clear everything.
pub type Outline { pub readonly spots: List<Spot>, edges: List<Edge> }
  claim @edges.size > 0 and @spots.size == @edges.size + 1
  claim every i, edge in @edges {
    edge.from == @spots[i]
      and edge.from.x + edge.across == @spots[i + 1].x
      and edge.from.y + edge.up == @spots[i + 1].y
  }

pub fn Outline.new(take spots: List<Spot>) -> Outline {
  require spots.size >= 2
  claim result.spots == spots

  edges = List.filled_by(spots.size - 1, i => Edge(spots[i], spots[i + 1]))
  Outline { spots, edges }
}

// Whether a spot is inside the outline, with at least `gap` to spare.
pub fn Outline.clears(self, spot: Spot, gap: Int) -> Bool {
  claim result == @leaves_gap(spot.x, spot.y, gap)

  @edges.all(edge => edge.depth(spot) >= gap * edge.length)
}

// The largest gap that a spot clears the outline by.
pub fn Outline.gap_at(self, spot: Spot) -> Int {
  claim every gap: Int { @leaves_gap(spot.x, spot.y, gap) == (gap <= result) }

  @edges.map(edge => edge.depth(spot).floor_div(edge.length)).min()
    else panic("an outline always has an edge")
}

// The leftmost and rightmost x, at this height, that clear the outline by `gap`.
pub fn Outline.room_at(self, y: Int, gap: Int) -> (Int, Int)? {
  var left: Int? = none, right: Int? = none
  for edge in @edges {
    // Each step to the right adds `edge.up` to a spot's depth.
    shortfall = gap * edge.length - edge.depth(Spot { x: 0, y })
    if edge.up > 0 {
      limit = shortfall.ceil_div(edge.up)
      left = max(limit, left else limit)
    } else if edge.up < 0 {
      limit = (-shortfall).floor_div(-edge.up)
      right = min(limit, right else limit)
    } else if shortfall > 0 {
      return none
    }
  }

  room = (try left, try right)
  if room.0 <= room.1 { room } else { none }
}

// The same as `depth`, in the prover's numbers, which can't overflow.
spec fn Edge.exact_depth(self, x: Int, y: Int) -> Int {
  @up * (x - @from.x) - @across * (y - @from.y)
}

// Whether (x, y) is at least `gap` inside every edge.
pub spec fn Outline.leaves_gap(self, x: Int, y: Int, gap: Int) -> Bool {
  every edge in @edges { edge.exact_depth(x, y) >= gap * edge.length }
}

// Whether a spot is on the outline or beyond it.
pub spec fn Outline.leaves_out(self, spot: Spot) -> Bool {
  any edge in @edges { edge.exact_depth(spot.x, spot.y) <= 0 }
}

pub spec fn are_apart(a: Spot, b: Spot, gap: Int) -> Bool {
  (a.x - b.x) * (a.x - b.x) + (a.y - b.y) * (a.y - b.y) >= gap * gap
}

// `clears` means what a tape would: the spot is inside, and nothing outside is nearer than the gap.
pub proof fn keeps_its_distance(outline: Outline, spot: Spot, gap: Int, other: Spot) {
  require gap > 0 and outline.leaves_out(other)
  require outline.leaves_gap(spot.x, spot.y, gap)
  claim not outline.leaves_out(spot)
  claim are_apart(spot, other, gap)

  prove every edge in outline.edges {
    if edge.exact_depth(other.x, other.y) <= 0 { are_apart(spot, other, gap) }
  } by {
    if edge.exact_depth(other.x, other.y) <= 0 {
      is_no_shorter(edge.across, edge.up, edge.length, spot.x - other.x, spot.y - other.y, gap)
    }
  }
}

// A box on the deck is nearest to each edge at one of its corners.
pub proof fn clears_between_corners(
  outline: Outline,
  left: Int,
  right: Int,
  top: Int,
  spot: Spot,
  gap: Int,
) {
  require left <= spot.x <= right and 0 <= spot.y <= top
  require outline.leaves_gap(left, 0, gap) and outline.leaves_gap(right, 0, gap)
  require outline.leaves_gap(left, top, gap) and outline.leaves_gap(right, top, gap)
  claim outline.leaves_gap(spot.x, spot.y, gap)
}

// So that there's something to keep away from: each spot that the outline joins counts as on it.
pub proof fn leaves_out_its_own_spots(outline: Outline, i: Int) {
  require 0 <= i < outline.spots.size
  claim outline.leaves_out(outline.spots[i])
}

// A step of (x, y) is no shorter than its part at right angles to an edge.
proof fn is_no_shorter(across: Int, up: Int, length: Int, x: Int, y: Int, gap: Int) {
  require gap > 0 and length > 0 and length * length >= across * across + up * up
  require up * x - across * y >= gap * length
  claim x * x + y * y >= gap * gap

  inward = up * x - across * y
  lagrange(across, up, x, y)
  cancels_a_length(inward, gap, length, x * x + y * y)
}

proof fn lagrange(across: Int, up: Int, x: Int, y: Int) {
  spec inward = up * x - across * y
  claim inward * inward <= (across * across + up * up) * (x * x + y * y)

  along = across * x + up * y

  // The prover needs no help here, but this identity is the reason.
  prove inward * inward + along * along == (across * across + up * up) * (x * x + y * y)
}

proof fn cancels_a_length(inward: Int, gap: Int, length: Int, squared: Int) {
  require gap > 0 and length > 0 and inward >= gap * length
  require inward * inward <= (length * length) * squared
  claim squared >= gap * gap

  mul_monotonic(gap * length, inward, inward)
}
