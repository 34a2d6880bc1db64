// The design that's being worked on, and all that follows from it.
import ./rules/design { Design }
import ./rules/geometry { Point }
import ./rules/shelter { work_out }
import ./rules/sketch { Handle, Sketch }

var kept = Design {}

// A gesture shows its effect as a draft, which is kept or dropped when the gesture ends.
var draft: Design? = none

pub live design = @draft else @kept
pub live sketch = Sketch(@design.shape, @design.pipe_length)
pub live shelter = work_out(@design)

// The handle that's being dragged.
pub var held: Handle? = none

// Any change ends a drag that's under way, and keeps what that has done so far.
pub fn change(make_change: fn(edit Design)) {
  var changed = copy @design
  make_change(edit changed)
  drop_draft()
  @kept = changed
}

pub fn preview(make_change: fn(edit Design)) {
  var changed = copy @design
  make_change(edit changed)
  @draft = changed
}

pub fn keep_draft() {
  change(_ => {})
}

pub fn drop_draft() {
  @draft = none
  @held = none
}

pub fn grab(handle: Handle) {
  keep_draft()
  @held = handle
}

// Each move starts again from the kept design, so that pulling too far and coming back does no
// harm.
pub fn drag_to(target: Point) {
  handle = @held else return
  @draft = Design { ..@kept, shape: @kept.shape_after(handle, target) }
}

pub fn move(handle: Handle, to: Point) {
  change(design => design.reshape(design.shape_after(handle, to)))
}

pub fn nudge(handle: Handle, step: Point) { move(handle, @sketch.place_of(handle) + step) }
