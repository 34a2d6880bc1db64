// The five handles. They're buttons that lie over the picture, and not part of it, so that they
// stay the size of a finger on a phone, and a finger anywhere else still scrolls the page.
import ../rules/geometry { Point }
import ../rules/sketch { Handle }
import ../workshop { Gesture }
import ./camera { Camera, height, width }

// Which pointer has the handle, and how many pixels from its middle it took hold.
data Grip { pointer: Int, offset: Point }

pub view Handles(camera: Camera, children: view()) {
  var grip: Grip? = none

  fn take_hold(handle: Handle, event: PointerEvent) {
    if event.button != 0 or workshop.is_dragging { return }
    offset = Point { x: event.x - event.width / 2.0, y: event.y - event.height / 2.0 }
    @grip = Grip { pointer: event.id, offset }
    workshop.begin(:dragging(handle))
  }

  fn has_hold(event: PointerEvent) -> Bool { workshop.is_dragging and @grip?.pointer == event.id }

  fn follow(event: PointerEvent) {
    if not has_hold(event) { return }
    pixels = Point { x: event.x, y: event.y } - (@grip else return).offset
    workshop.drag_to(camera.from_picture(pixels * (width / event.width)))
  }

  <div
    class="stage"
    on.pointermove={follow(event)}
    on.pointerup={if has_hold(event) { workshop.keep_draft() }}
    on.pointercancel={if has_hold(event) { workshop.drop_draft() }}
  >
    children()
    for handle in Handle.all {
      at = camera.to_picture(workshop.sketch.place_of(handle))
      <button
        class="handle plain"
        class.held={workshop.gesture == Gesture.dragging(handle)}
        style.left="{100.0 * at.x / width}%"
        style.top="{100.0 * at.y / height}%"
        aria-label={handle.label}
        aria-describedby="handle-help"
        on.pointerdown={take_hold(handle, event)}
        on.pointermove={}
        on.keydown={press(handle, event)}
      ></button>
    }
    <p id="handle-help">
      "Drag a handle" <span class="wide-only">", or pick one and use the arrow keys"</span>
    </p>
  </div>
}

fn press(handle: Handle, event: KeyEvent) {
  if event.ctrl or event.meta or event.alt { return }
  way = match event.key {
    "ArrowLeft" => Point { x: -1.0 }
    "ArrowRight" => Point { x: 1.0 }
    "ArrowUp" => Point { y: 1.0 }
    "ArrowDown" => Point { y: -1.0 }
    else => return
  }

  event.prevent_default()
  workshop.nudge(handle, way * (if event.shift { 100.0 } else { 10.0 }))
}
