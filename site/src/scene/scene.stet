// The picture of the shelter, seen from its end.
import ../replay
import ../rules/hoop { partly_bent }
import ../rules/shelter { Shelter }
import ../workshop
import ./camera { Camera, height, path_through, width }
import ./handles { Handles }
import ./labels { BendNumbers, Dimensions, RackLetters }
import ./pipe { Film, Interior, Joints, Pipe }
import ./racks { Racks }
import ./rooftop { Backdrop, Deck }

pub view Scene() {
  live camera = Camera(workshop.design.pipe_length)

  if replay.progress is some(progress) and workshop.shelter is some(shelter) {
    hoop = partly_bent(shelter.plan, progress.mark)
    <div class="replay">
      <Picture>
        <g transform={@camera.in_millimeters()}>
          <Pipe hoop={hoop} forms={shelter.plan.forms} camera={@camera}/>
          if shelter.build.order() is some(order) {
            <Joints hoop={hoop} split={order.split} camera={@camera}/>
          }
        </g>
        <BendNumbers hoop={hoop} forms={shelter.plan.forms} camera={@camera}/>
      </Picture>
      <p role="status">{progress.caption}</p>
    </div>
  } else {
    <Handles camera={@camera}>
      <Picture>
        if workshop.shelter is some(shelter) { <Built shelter={shelter} camera={@camera}/> }
        <path
          class="sketch"
          transform={@camera.in_millimeters()}
          d={path_through(workshop.sketch.poses.map(pose => pose.at))}
        />
      </Picture>
    </Handles>
  }
}

view Picture(children: view()) {
  <svg
    id="scene"
    viewBox="0 0 {width} {height}"
    role="group"
    aria-label="The shelter, seen from its end"
  >
    <Backdrop/>
    <Deck/>
    children()
  </svg>
}

view Built(shelter: Shelter, camera: Camera) {
  <g transform={camera.in_millimeters()}>
    <Interior hoop={shelter.hoop} layout={shelter.layout}/>
    <Racks layout={shelter.layout}/>
    if shelter.cover is some(cover) {
      <Film hoop={shelter.hoop} cover={cover} camera={camera}/>
    }
    <Pipe hoop={shelter.hoop} forms={shelter.plan.forms} camera={camera}/>
    if shelter.build.order() is some(order) {
      <Joints hoop={shelter.hoop} split={order.split} camera={camera}/>
    }
  </g>
  <Dimensions hoop={shelter.hoop} camera={camera}/>
  <RackLetters layout={shelter.layout} camera={camera}/>
  <BendNumbers hoop={shelter.hoop} forms={shelter.plan.forms} camera={camera}/>
}
