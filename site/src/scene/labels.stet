// The words and numbers in the picture, which are drawn in its own units.
import ../rules/hoop { Hoop }
import ../rules/geometry { Point }
import ../rules/layout { Layout }
import ../rules/plan { Radius }
import ../words { color_number, meters, rack_letter }
import ./camera { Camera, deck, width }

// The bends are numbered from the left foot, as they are on the bending sheet.
pub view BendNumbers(hoop: Hoop, forms: [Radius], camera: Camera) {
  for i, bend in hoop.stretches.filter(stretch => stretch.piece.form is not none) key i {
    // The offset is in ems, so that a number still clears its pipe where a phone enlarges it.
    outward = bend.middle().inward(-2.2) - bend.middle().at
    <g
      class="bend-number form-{color_number(bend.piece.form, forms)}"
      transform={camera.pinned_to(bend.middle().at)}
    >
      <circle cx="{outward.x.to_fixed(2)}em" cy="{(-outward.y).to_fixed(2)}em" r="0.8em"/>
      <text x="{outward.x.to_fixed(2)}em" y="{(-outward.y).to_fixed(2)}em">"{i + 1}"</text>
    </g>
  }
}

pub view RackLetters(layout: Layout, camera: Camera) {
  for i, rack in layout.racks key i {
    middle = camera.to_picture(Point { x: F64(rack.left + rack.right) / 2.0 })
    <text class="rack-letter" x={middle.x} y={deck + 20.0}>{rack_letter(i)}</text>
  }
}

pub view Dimensions(hoop: Hoop, camera: Camera) {
  live foot = camera.to_picture(Point { x: F64(hoop.left_foot) })
  live peak = camera.to_picture(hoop.peak())
  live line = deck + 54.0
  live side = width - 28.0

  <g class="dimension">
    <path d="M {@foot.x} {@line - 7.0} v 14 m 0 -7 h {hoop.span * camera.scale} m 0 -7 v 14"/>
    <text class="span" x={width / 2.0} y={@line}>"{meters(hoop.span)} wide"</text>
    <path d="M {@side - 7.0} {@peak.y} h 14 m -7 0 V {deck}"/>
    <path class="leader" d="M {@peak.x + 56.0} {@peak.y} H {@side - 12.0}"/>
    <text class="height" x={@side + 8.0} y={@peak.y - 16.0}>"{meters(hoop.peak().y)} high"</text>
  </g>
}
