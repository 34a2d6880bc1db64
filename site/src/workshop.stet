// The design that's being worked on, and all that follows from it.
import storage
import extra/undo { History }
import ./rules/design { Design }
import ./rules/geometry { Point }
import ./rules/shelf { Shelf }
import ./rules/shelter { work_out }
import ./rules/sketch { Handle, Sketch }

live saved = storage.slot("design", Design {}, on.outside_change: forget_history())
live shelf = storage.slot("shelf", Shelf {})
var history = History<Design>.new()

// A gesture shows its effect as a draft, which is kept or dropped when the gesture ends.
var draft: Design? = none

// What's making the draft. A search ends as a drag does, so it can be stopped in the same ways.
pub type Gesture = dragging(Handle) | sliding | searching
pub var gesture: Gesture? = none

pub live design = @draft else @saved.value
pub live sketch = Sketch(@design.shape, @design.pipe_length)
pub live shelter = work_out(@design)
pub live shelved = @shelf.value.designs

pub live is_dragging = @gesture is some(:dragging(_))
pub live can_undo = @history.can_undo()
pub live can_redo = @history.can_redo()

// Makes a change as one step for Undo. That ends any gesture, and keeps what it has done so far.
pub fn change(make_change: fn(edit Design)) {
  var changed = copy @design
  make_change(edit changed)

  // But taking hold of a handle leaves a field, whose change comes just after the drag has begun.
  is_about_to_drag = @is_dragging and @draft is none
  if not is_about_to_drag { drop_draft() }
  if changed == @saved.value { return }
  @history.record(@saved.value)
  @saved.set(changed)
}

// Puts another design in this one's place. Undo lasts only as long as its tab, so this one is
// saved on the shelf first.
pub fn open(other: Design) {
  if other != @design { set_aside(copy @design) }
  change(design => design = copy other)
}

pub fn set_aside(design: Design) { @shelf.change(it => it.keep(design)) }

pub fn discard(design: Design) { @shelf.change(it => it.discard(design)) }

// Shows where a slider has got to, before it's let go. Like a drag, it starts again from the saved
// design at each move.
pub fn preview(make_change: fn(edit Design)) {
  if @gesture != Gesture.sliding { begin(:sliding) }
  var changed = copy @saved.value
  make_change(edit changed)
  show_draft(changed)
}

pub fn show_draft(design: Design) { @draft = design }

pub fn keep_draft() {
  change(_ => {})
  drop_draft()
}

pub fn drop_draft() {
  @draft = none
  @gesture = none
}

pub fn begin(gesture: Gesture) {
  keep_draft()
  @gesture = gesture
}

// Each move starts again from the saved design, so that pulling too far and coming back does no
// harm.
pub fn drag_to(target: Point) {
  some(:dragging(handle)) = @gesture else return
  var dragged = copy @saved.value
  dragged.pull(handle, target)
  show_draft(dragged)
}

pub fn nudge(handle: Handle, step: Point) {
  target = @sketch.place_of(handle) + step
  change(design => design.pull(handle, target))
}

// In the middle of a gesture, it's the gesture that's undone.
pub fn undo() {
  keep_draft()
  var current = copy @saved.value
  if @history.undo(edit current) { @saved.set(current) }
}

pub fn redo() {
  keep_draft()
  var current = copy @saved.value
  if @history.redo(edit current) { @saved.set(current) }
}

// Otherwise Undo here would wipe out what was just done in another tab.
fn forget_history() {
  drop_draft()
  @history.clear()
}
