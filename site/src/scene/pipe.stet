// The bent pipe and its film, drawn in millimeters with y pointing up.
import ../rules/cover { Cover }
import ../rules/hoop { Hoop, Stretch }
import ../rules/layout { Layout }
import ../rules/plan { Radius }
import ../rules/sections { Split }
import ../words { color_number }
import ./camera { Camera, path_through }

// The dry space under the hoop. The margin is a wide line along the pipe, cut down to its inner
// half.
pub view Interior(hoop: Hoop, layout: Layout) {
  live outline = path_through(hoop.points())

  <clipPath id="under-hoop"><path d={@outline}/></clipPath>
  <path class="interior" d={@outline}/>
  <path
    class="margin"
    d={@outline}
    clip-path="url(#under-hoop)"
    stroke-width={2 * layout.racking.margin + layout.space.diameter}
  />
}

// It's drawn a little way off the pipe, so that both can be seen.
pub view Film(hoop: Hoop, cover: Cover, camera: Camera) {
  live points = List.filled_by(81, step => {
    along = F64(cover.from) + F64((cover.to - cover.from) * step) / 80.0
    hoop.pose_at(along).inward(-8.0 / camera.scale)
  })

  <path class="film" d={path_through(@points)}/>
}

pub view Pipe(hoop: Hoop, forms: [Radius], camera: Camera) {
  for i, stretch in hoop.stretches key i {
    <path class="piece form-{color_number(stretch.piece.form, forms)}" d={path_of(stretch)}/>
  }
  for i, stretch in hoop.stretches[1..] key i {
    reach = 6.0 / camera.scale
    <path
      class="mark"
      d={path_through([stretch.start.inward(reach), stretch.start.inward(-reach)])}
    />
  }
}

// Each sleeve is drawn at its true length, with a line across it where the two sections meet.
pub view Joints(hoop: Hoop, split: Split, camera: Camera) {
  for i, joint in split.joints() key i {
    (pose, half, reach) =
      (hoop.pose_at(F64(joint)), F64(split.stock.sleeve) / 2.0, 18.0 / camera.scale)
    <path
      class="sleeve"
      d={path_through([pose.advance(-half, none).at, pose.advance(half, none).at])}
    />
    <path class="joint" d={path_through([pose.inward(reach), pose.inward(-reach)])}/>
  }
}

// An arc is drawn in two halves, since a single one of about half a turn is unsteady in SVG.
fn path_of(stretch: Stretch) -> Text {
  radius = stretch.piece.form else return path_through([stretch.start.at, stretch.end().at])
  arcs = [stretch.middle().at, stretch.end().at].map(
    to => " A {radius} {radius} 0 0 0 {to.x.to_fixed(1)} {to.y.to_fixed(1)}"
  )
  path_through([stretch.start.at]) + arcs.join("")
}
