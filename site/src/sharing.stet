// A link that holds a whole design, so that it can be sent with no server.
import browser
import codec
import json
import router
import widgets/toasts
import ./rules/design { Design }
import ./workshop

// The design goes after the "#", which a browser never sends to the page's host.
fn fragment_for(design: Design) -> Text { codec.base64(json.encode(design)) }

fn design_in(fragment: Str) -> Design? {
  json.try_decode<Design>(try (try codec.from_base64(fragment)).utf8())
}

pub action copy_link() {
  skip if running

  (page, _) = window.location.href.cut('#')
  if await Clipboard.write("{page}#{fragment_for(workshop.design)}") {
    toasts.show("Copied a link to this design.", kind: :success)
  } else {
    toasts.show("This browser wouldn't copy the link.", kind: :error)
  }
}

// The link is then taken out of the address, or else a reload would lose any later changes.
task open_link {
  restart on router.fragment()

  if router.fragment().is_empty() { return }
  if design_in(router.fragment()) is some(shared) {
    workshop.open(shared)
    toasts.show("Opened a shared design. If you had your own, it's set aside under the picture.")
  } else {
    toasts.show("That link is damaged, so this is your own design.", kind: :warning)
  }

  router.replace("?")
}
