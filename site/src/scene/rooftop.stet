// The city and the weather behind the shelter, and the roof that it stands on. None of it is to
// scale.
import ./camera { deck, height, width }

// Each building is its left edge, its width and its height.
const far_buildings = [
  (0, 58, 168), (64, 44, 232), (112, 70, 132), (196, 50, 188), (262, 80, 104), (380, 60, 140),
  (470, 90, 92), (590, 54, 150), (668, 76, 112), (752, 46, 204), (804, 66, 150), (878, 50, 256),
  (934, 66, 176),
]

const near_buildings = [
  (0, 36, 84), (40, 84, 118), (150, 76, 72), (300, 110, 56), (560, 120, 62), (722, 72, 80),
  (838, 104, 96), (950, 50, 66),
]

fn skyline(buildings: [(Int, Int, Int)]) -> Text {
  buildings.map(((left, across, up)) => "M {left} {deck} v {-up} h {across} v {up} z").join(" ")
}

pub view Backdrop() {
  <defs>
    <linearGradient id="sky" x2="0" y2="1">
      <stop class="high-sky" offset="0"/>
      <stop class="low-sky" offset="1"/>
    </linearGradient>
    <pattern id="windows" width="14" height="18" patternUnits="userSpaceOnUse">
      <rect class="window" x="4" y="7" width="5" height="7"/>
    </pattern>
    <pattern id="rain" width="120" height="140" patternUnits="userSpaceOnUse">
      <path class="rain" d="M 14 8 v 18 M 52 62 v 14 M 88 20 v 16 M 106 96 v 20 M 30 108 v 15"/>
    </pattern>
  </defs>
  <g class="backdrop">
    <rect fill="url(#sky)" width={width} height={deck}/>
    <path class="far" d={skyline(far_buildings)}/>
    <path class="near" d={skyline(near_buildings)}/>
    <path fill="url(#windows)" d={skyline(near_buildings)}/>
    <WaterTower/>
    <rect fill="url(#rain)" x="-100" width={width + 300.0} height={deck} transform="skewX(-9)"/>
  </g>
}

view WaterTower() {
  <g class="near" transform="translate(82 {deck - 118.0})">
    <path d="M -14 0 l 3 -16 h -4 v -26 l 15 -11 l 15 11 v 26 h -4 l 3 16 h -3 l -3 -16 h -16 l -3 16 z"/>
  </g>
}

pub view Deck() {
  <rect class="deck" y={deck} width={width} height={height - deck}/>
  <rect class="deck-edge" y={deck} width={width} height="4"/>
}
