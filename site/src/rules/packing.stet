// The search for the best layout. It only proposes, and layout.stet decides what's counted.
//
// A row is made of bays, each of which is an aisle with a rack on one side or both. A hoop only
// gets higher toward its peak, so a gap between bays never helps, and the search tries none.
import ./layout { Layout, Margin, Racking, Space, half_a_head }
import ./outline { per_mm }

table Bay | has_left: Bool | has_right: Bool {
  both    | true           | true
  right   | false          | true
  left    | true           | false
}

fn Bay.aisle_offset(self, racking: Racking) -> Int {
  if @has_left { racking.rack_width } else { 0 }
}

fn Bay.rack_count(self) -> Int {
  if self is :both { 2 } else { 1 }
}

fn Bay.width(self, racking: Racking) -> Int {
  racking.aisle_width + @rack_count() * racking.rack_width
}

// The places, in whole millimeters and with both ends included, that have room at some height.
data Room { left: Int, right: Int }

fn Room.holds(self, left: Int, right: Int) -> Bool { @left <= left and right <= @right }

fn room_at(space: Space, height: Int, margin: Margin) -> Room? {
  (left, right) = try space.outline.room_at(height * per_mm, space.gap_for(margin))
  Room { left: left.ceil_div(per_mm), right: right.floor_div(per_mm) }
}

// What the hoop has room for: a grower's feet and head, and a rack's base and top. `tops` begins
// with a rack of the fewest tiers, and goes up by one.
data Survey { racking: Racking, feet: Room, heads: Room, bases: Room, tops: List<Room> }

fn survey(space: Space, racking: Racking) -> Survey? {
  var tops = List<Room>()
  for tiers in racking.fewest_tiers..=racking.most_tiers {
    tops.push(room_at(space, racking.height_of(tiers), racking.margin) else break)
  }

  feet = try room_at(space, 0, 0)
  heads = try room_at(space, racking.headroom, 0)
  bases = try room_at(space, 0, racking.margin)
  Survey { racking, feet, heads, bases, tops }
}

// The most tiers that a rack can have with its left side here, or none if there's no room for one.
fn Survey.tiers_at(self, left: Int) -> Int? {
  right = left + @racking.rack_width
  if not @bases.holds(left, right) { return none }
  @racking.fewest_tiers + try @tops.find_last_where(top => top.holds(left, right))
}

// The tiers in a bay that starts here, or none if any part of it doesn't fit.
fn Survey.tiers_in(self, bay: Bay, start: Int) -> Int? {
  aisle = start + bay.aisle_offset(@racking)
  middle = aisle + @racking.aisle_width / 2
  if not @feet.holds(aisle, aisle + @racking.aisle_width) { return none }
  if not @heads.holds(middle - half_a_head, middle + half_a_head) { return none }
  on_left = if bay.has_left { try @tiers_at(start) } else { 0 }
  on_right = if bay.has_right { try @tiers_at(aisle + @racking.aisle_width) } else { 0 }
  on_left + on_right
}

// A row of bays, of which only the first is kept. The rest is the best row from where that one
// ends.
data Row { first: Bay? = none, racks: Int = 0, tiers: Int = 0, width: Int = 0 }

// More racks are better, then more tiers, and then less of the deck given to aisles.
fn Row.merit(self) -> (Int, Int, Int) { (@racks, @tiers, -@width) }

// The best row that starts at each of `count` millimeters, from `origin` on.
fn Survey.best_rows(self, origin: Int, count: Size) -> List<Row> {
  var rows = List.filled(count, Row {})
  for at in reverse 0..count {
    for bay in Bay.all {
      tiers = @tiers_in(bay, origin + at) else continue
      rest = rows.get(at + bay.width(@racking)) else Row {}
      row = Row {
        first: bay,
        racks: rest.racks + bay.rack_count(),
        tiers: rest.tiers + tiers,
        width: rest.width + bay.width(@racking),
      }

      if row.merit() > rows[at].merit() { rows[at] = row }
    }
  }

  rows
}

// The bays of the best row, each with where it starts. Of equal rows, it's the most central.
fn Survey.best_bays(self) -> List<(Bay, Int)> {
  origin = @feet.left
  rows = @best_rows(origin, @feet.right - origin + 1)
  center = (@heads.left + @heads.right) / 2 - origin
  starts = List.filled_by(rows.size, i => i)
  var at =
    starts.max_by(i => (rows[i].merit(), -(i + rows[i].width / 2 - center).abs())) else return []

  var bays = List<(Bay, Int)>()
  while rows.get(at)?.first is some(bay) {
    bays.push((bay, origin + at))
    at += bay.width(@racking)
  }

  bays
}

// Fits as many racks as there's room for, and gives each as many tiers as it can have.
pub fn pack(space: Space, racking: Racking) -> Layout {
  claim result.space == space and result.racking == racking

  var packed = Layout(space, racking)
  found = survey(space, racking) else return packed
  for (bay, start) in found.best_bays() {
    aisle = start + bay.aisle_offset(racking)
    beyond = aisle + racking.aisle_width
    _ = packed.add_aisle(aisle)
    if bay.has_left and found.tiers_at(start) is some(tiers) { _ = packed.add_rack(start, tiers) }
    if bay.has_right and found.tiers_at(beyond) is some(tiers) {
      _ = packed.add_rack(beyond, tiers)
    }
  }

  packed
}
