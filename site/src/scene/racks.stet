// The racks and aisles, drawn in millimeters with y pointing up.
import ../rules/layout { Aisle, Layout, Rack, Racking }

const post = 26
const tray = 50

// A grower is drawn in the first aisle, unless it's only for crawling along.
const grower_height = 1700
const least_standing_room = 1400

pub view Racks(layout: Layout) {
  <defs><Lettuce/></defs>
  for i, aisle in layout.aisles key i {
    <rect
      class="aisle"
      clip-path="url(#under-hoop)"
      x={aisle.left}
      width={aisle.right - aisle.left}
      height={layout.racking.headroom}
    />
  }
  for i, rack in layout.racks key i { <TieredRack rack={rack} racking={layout.racking}/> }
  if layout.aisles.first() is some(aisle) and layout.racking.headroom >= least_standing_room {
    <Grower aisle={aisle} height={min(grower_height, layout.racking.headroom)}/>
  }
}

view TieredRack(rack: Rack, racking: Racking) {
  live width = rack.right - rack.left

  <rect class="rack" x={rack.left} width={@width} height={rack.top}/>
  for tier in 0..rack.tiers {
    <g class="tier" transform="translate({rack.left} {racking.height_of(tier)})">
      <Bed width={@width} height={racking.tier_height} tier={tier}/>
    </g>
  }
  <path
    class="frame"
    stroke-width={post}
    d="M {rack.left + post / 2} 0 V {rack.top - post / 2} H {rack.right - post / 2} V 0"
  />
}

view Bed(width: Int, height: Int, tier: Int) {
  live heads = max(1, width / 190)
  live pitch = F64(width - 2 * post) / F64(@heads)
  live size = min(@pitch, F64(height - tray - post)) / 100.0

  for head in 0..@heads {
    x = F64(post) + (F64(head) + 0.5) * @pitch
    <use
      href="#lettuce"
      class={if tier % 3 == 1 { "red-leaf" } else { "green-leaf" }}
      transform="translate({x} {tray}) scale({@size})"
    />
  }
  <rect class="tray" width={width} height={tray}/>
}

// One head, which is about 100 wide and stands on the origin. Its colors come from where it's used.
view Lettuce() {
  <g id="lettuce">
    <path
      class="outer-leaves"
      d="M -14 -4 C -44 2 -56 30 -46 44 C -48 62 -30 72 -20 66 C -14 86 14 86 20 66 C 30 72 48 62 46 44 C 56 30 44 2 14 -4 Z"
    />
    <path class="heart" d="M 0 -4 C -26 6 -32 34 -22 46 C -18 62 18 62 22 46 C 32 34 26 6 0 -4 Z"/>
  </g>
}

// The figure is 100 high and stands on the origin.
view Grower(aisle: Aisle, height: Int) {
  <g
    class="grower"
    transform="translate({(aisle.left + aisle.right) / 2} 0) scale({F64(height) / 100.0})"
  >
    <path class="limbs" d="M -10 77 L -12.5 62 L -11 50 M 10 77 L 12.5 62 L 11 50"/>
    <path class="shirt" d="M -8.5 54 L -11 77 Q -10 82 -4 83 H 4 Q 10 82 11 77 L 8.5 54 Z"/>
    <path class="overalls" d="M -8.5 3 L -9 56 H -6 V 73 H 6 V 56 H 9 L 8.5 3 H 2 L 0 42 L -2 3 Z"/>
    <path class="boots" d="M -11 0 L -9 4 V 15 H -1.5 V 0 Z M 11 0 L 9 4 V 15 H 1.5 V 0 Z"/>
    <circle class="face" cy="89" r="6"/>
    <path class="hat" d="M -13 91.5 Q 0 89.5 13 91.5 L 0 100 Z"/>
  </g>
}
