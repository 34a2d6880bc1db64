// The racks and aisles under a hoop. Places are in whole millimeters from x = 0, as in hoop.stet.
import json { Json }
import ./outline {
  Outline, Spot, are_apart, clears_between_corners, keeps_its_distance, per_mm, spot_at_mm,
}

pub type RackOrAisleWidth = Int where 300 <= it <= 2000
pub type TierHeight = Int where 150 <= it <= 1000
pub type LegHeight = Int where 0 <= it <= 1200
pub type Headroom = Int where 500 <= it <= 2500
pub type Margin = Int where 0 <= it <= 1000
pub type Diameter = Int where 10 <= it <= 80
pub type Tiers = Int where 1 <= it <= 8

// An aisle's headroom is needed for this far on each side of its middle, which leaves room for a
// hat.
pub const half_a_head = 150

// What the grower asks of racks and aisles.
pub data Racking is Json {
  rack_width: RackOrAisleWidth = 600,
  leg_height: LegHeight = 250,
  tier_height: TierHeight = 400,
  fewest_tiers: Tiers = 2,
  most_tiers: Tiers = 5,
  aisle_width: RackOrAisleWidth = 600,
  headroom: Headroom = 1800,
  margin: Margin = 100,
} where fewest_tiers <= most_tiers

pub fn Racking.height_of(self, tiers: Int) -> Int { @leg_height + tiers * @tier_height }

pub data Rack { left: Int, right: Int, top: Int, tiers: Int }
pub data Aisle { left: Int, right: Int }

// The outline follows the middle of the pipe, and `diameter` says how far its wall is from that.
pub data Space { outline: Outline, diameter: Diameter }

// How far from the outline, in micrometers, a spot has to be to have this margin from the wall.
pub fn Space.gap_for(self, margin: Margin) -> Int { margin * per_mm + @diameter * per_mm / 2 }

// The bottom corners count as well as the top ones, in case a leg of the hoop leans outward.
fn Space.has_room_for(self, rack: Rack, margin: Margin) -> Bool {
  gap = @gap_for(margin)
  @outline.clears(spot_at_mm(rack.left, rack.top), gap)
    and @outline.clears(spot_at_mm(rack.right, rack.top), gap)
    and @outline.clears(spot_at_mm(rack.left, 0), gap)
    and @outline.clears(spot_at_mm(rack.right, 0), gap)
}

// The whole aisle is between the feet, and someone can stand in the middle of it.
fn Space.can_walk_in(self, aisle: Aisle, headroom: Headroom) -> Bool {
  (middle, gap) = ((aisle.left + aisle.right).floor_div(2), @gap_for(0))
  @outline.clears(spot_at_mm(middle - half_a_head, headroom), gap)
    and @outline.clears(spot_at_mm(middle + half_a_head, headroom), gap)
    and @outline.clears(spot_at_mm(aisle.left, 0), gap)
    and @outline.clears(spot_at_mm(aisle.right, 0), gap)
}

// Whether there's this much headroom anywhere.
pub fn Space.has_standing_room(self, headroom: Headroom) -> Bool {
  (left, right) = @outline.room_at(headroom * per_mm, @gap_for(0)) else return false
  right - left >= 2 * half_a_head * per_mm
}

// How far the nearer of a rack's top corners is from the pipe's wall, in whole millimeters.
pub fn Space.clearance_of(self, rack: Rack) -> Int {
  claim every margin: Int {
    @has_margin(rack.left, rack.right, rack.top, margin) == (margin <= result)
  }

  nearest = min(
    @outline.gap_at(spot_at_mm(rack.left, rack.top)),
    @outline.gap_at(spot_at_mm(rack.right, rack.top)),
  )
  (nearest - @gap_for(0)).floor_div(per_mm)
}

// The claims use these three, which share no helper or constant with the checks above. This one is
// whether both ends of a level line are this many millimeters inside the pipe's wall.
pub spec fn Space.has_margin(self, left: Int, right: Int, height: Int, margin: Int) -> Bool {
  spec gap = margin * 1000 + @diameter * 500
  @outline.leaves_gap(left * 1000, height * 1000, gap)
    and @outline.leaves_gap(right * 1000, height * 1000, gap)
}

spec fn Space.fits_rack(self, left: Int, right: Int, top: Int, margin: Int) -> Bool {
  @has_margin(left, right, top, margin) and @has_margin(left, right, 0, margin)
}

spec fn Space.fits_aisle(self, left: Int, width: Int, headroom: Int) -> Bool {
  spec middle = left + width / 2
  @has_margin(middle - 150, middle + 150, headroom, 0) and @has_margin(left, left + width, 0, 0)
}

pub type Layout {
  pub readonly space: Space,
  pub readonly racking: Racking,
  pub readonly racks: List<Rack> = [],
  pub readonly aisles: List<Aisle> = [],
}
  // Every rack clears the hoop by the margin, and is of a size that the grower asked for.
  claim every rack in @racks {
    @space.fits_rack(rack.left, rack.right, rack.top, @racking.margin)
  }
  claim every rack in @racks { is_to_size(rack, @racking) }
  // Every aisle is as wide and as high as they asked, and every rack can be reached from one.
  claim every aisle in @aisles { aisle.right - aisle.left == @racking.aisle_width }
  claim every aisle in @aisles {
    @space.fits_aisle(aisle.left, @racking.aisle_width, @racking.headroom)
  }
  claim every rack in @racks {
    any aisle in @aisles { rack.right == aisle.left or aisle.right == rack.left }
  }
  // No rack stands in another's place, or in an aisle.
  claim every j in 0..@racks.size {
    every i in 0..j { @racks[i].right <= @racks[j].left }
  }
  claim every rack in @racks {
    every aisle in @aisles { rack.right <= aisle.left or aisle.right <= rack.left }
  }

spec fn is_to_size(rack: Rack, racking: Racking) -> Bool {
  racking.fewest_tiers <= rack.tiers <= racking.most_tiers
    and rack.right - rack.left == racking.rack_width
    and rack.top == racking.leg_height + rack.tiers * racking.tier_height
}

fn are_side_by_side(rack: Rack, aisle: Aisle) -> Bool {
  rack.right == aisle.left or rack.left == aisle.right
}

fn blocks(rack: Rack, aisle: Aisle) -> Bool { rack.left < aisle.right and aisle.left < rack.right }

pub fn Layout.new(take space: Space, racking: Racking) -> Layout { Layout { space, racking } }

// Adds an aisle, unless there's no room for it or a rack is in its way.
pub fn Layout.add_aisle(edit self, left: Int) -> Bool {
  claim identical(self, Layout { ..old self, aisles: @aisles })
  spec width = (old @racking).aisle_width
  claim result
    == (@space.fits_aisle(left, width, @racking.headroom)
      and every rack in @racks { rack.right <= left or left + width <= rack.left })
  claim @aisles.size == old @aisles.size + (if result { 1 } else { 0 })

  aisle = Aisle { left, right: left + @racking.aisle_width }
  if not @space.can_walk_in(aisle, @racking.headroom) { return false }
  if @racks.any(rack => blocks(rack, aisle)) { return false }
  @aisles.push(aisle)
  true
}

// Adds a rack to the right of the others, unless that would break one of the layout's rules.
pub fn Layout.add_rack(edit self, left: Int, tiers: Int) -> Bool {
  claim identical(self, Layout { ..old self, racks: @racks })
  claim @racks.size == old @racks.size + (if result { 1 } else { 0 })

  // A layout that turned down every rack would keep its rules too.
  spec right = left + (old @racking).rack_width
  spec top = (old @racking).leg_height + tiers * (old @racking).tier_height
  claim result
    == (@racking.fewest_tiers <= tiers <= @racking.most_tiers
      and @space.fits_rack(left, right, top, @racking.margin)
      and (every other in old @racks { other.right <= left })
      and (any aisle in @aisles { aisle.left == right or aisle.right == left })
      and every aisle in @aisles { right <= aisle.left or aisle.right <= left })

  rack = Rack { left, right: left + @racking.rack_width, top: @racking.height_of(tiers), tiers }
  is_allowed = @racking.fewest_tiers <= tiers <= @racking.most_tiers
    and @space.has_room_for(rack, @racking.margin)
    and @racks.all(other => other.right <= left)
    and @aisles.any(aisle => are_side_by_side(rack, aisle))
    and not @aisles.any(aisle => blocks(rack, aisle))
  if is_allowed { @racks.push(rack) }
  is_allowed
}

pub fn Layout.tier_count(self) -> Int { @racks.sum(rack => rack.tiers) }

// The harm that the margin is there to prevent: nothing on or beyond the hoop's outline comes
// nearer to a top corner of a counted rack than the margin and half the pipe's thickness.
pub proof fn no_corner_is_near_the_pipe(layout: Layout, rack: Rack, corner: Spot, other: Spot) {
  require layout.racks.has(rack) and layout.space.outline.leaves_out(other)
  require corner.x == rack.left * 1000 or corner.x == rack.right * 1000
  require corner.y == rack.top * 1000

  spec gap = layout.racking.margin * 1000 + layout.space.diameter * 500
  claim not layout.space.outline.leaves_out(corner)
  claim are_apart(corner, other, gap)

  keeps_its_distance(layout.space.outline, corner, gap, other)
}

// Nor does anything come that near to the rest of a rack, such as the middle of its top or a side.
pub proof fn no_part_of_a_rack_is_near_the_pipe(
  layout: Layout,
  rack: Rack,
  part: Spot,
  other: Spot,
) {
  require layout.racks.has(rack) and layout.space.outline.leaves_out(other)
  require rack.left * 1000 <= part.x <= rack.right * 1000 and 0 <= part.y <= rack.top * 1000

  spec gap = layout.racking.margin * 1000 + layout.space.diameter * 500
  claim not layout.space.outline.leaves_out(part)
  claim are_apart(part, other, gap)

  clears_between_corners(
    layout.space.outline,
    rack.left * 1000,
    rack.right * 1000,
    rack.top * 1000,
    part,
    gap,
  )
  keeps_its_distance(layout.space.outline, part, gap, other)
}
