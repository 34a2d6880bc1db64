// The button that looks for a shape with more growing room, and shows each better one as it's
// found.
import icons { Icon }
import widgets/toasts
import ./rules/improving { Search, shapes_to_try }
import ./workshop { Gesture }

const shapes_a_frame = 4

live is_searching = workshop.gesture == Gesture.searching

task search_shapes {
  run while @is_searching

  var search = Search(workshop.design)
  tiers_before = search.tiers
  shapes = shapes_to_try()
  for i, shape in shapes {
    if i % shapes_a_frame == 0 { _ = await Window.next_frame() }
    search.consider(shape)
    workshop.show_draft(search.best)
  }

  if search.tiers > tiers_before {
    toasts.show(
      "Now {search.tiers.with_noun("tier", "tiers")} at this width, up from {tiers_before}.",
      kind: :success,
    )
  } else {
    needs = if search.best.bought_length is none {
      "sheds rain"
    } else {
      "sheds rain and can be joined"
    }

    toasts.show("Tried {shapes.size} shapes at this width. None that {needs} holds more.")
  }

  workshop.keep_draft()
}

pub view ImproveButton() {
  <button
    data-tip="Tries other shapes, with the feet where they are"
    disabled={workshop.shelter is none}
    aria-busy={@is_searching}
    on.click={if not @is_searching { workshop.begin(:searching) }}
  >
    <Icon name={icons.sprout}/>
    "Fit more lettuce"
  </button>
}
