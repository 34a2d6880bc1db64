// The list of designs that were set aside, from which each can be opened again.
import icons { Icon }
import widgets/toasts
import ./rules/design { Design }
import ./rules/sketch { Sketch }
import ./words { meters, millimeters }
import ./workshop

action discard(design: Design) {
  overlap if running

  workshop.discard(design)
  if await toasts.show_with_button("Discarded that design.", "Keep it") {
    workshop.set_aside(design)
  }
}

pub view SetAside() {
  if not workshop.shelved.is_empty() {
    <section class="shelf" aria-labelledby="shelf-title">
      <h2 id="shelf-title">"Designs set aside"</h2>
      <ol tabindex="-1">
        for i, design in workshop.shelved key i {
          <li>
            <span>{describe(design)}</span>
            if design == workshop.design { <small class="badge">"Open now"</small> }
            <button class="small" aria-label="Open design {i + 1}" on.click={workshop.open(design)}>
              "Open"
            </button>
            <button
              class="ghost small icon"
              aria-label="Discard design {i + 1}"
              data-tip="Discard"
              on.click={discard(design)}
            >
              <Icon name={icons.x}/>
            </button>
          </li>
        }
      </ol>
    </section>
  }
}

fn describe(design: Design) -> Text {
  sketch = Sketch(design.shape, design.pipe_length)
  "{millimeters(design.pipe_length)} of pipe, sketched {meters(sketch.width)} wide and {meters(sketch.height)} high"
}
