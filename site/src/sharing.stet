// Links that carry a whole design after their "#".
import browser
import codec
import json
import router
import widgets/dialog
import widgets/toasts
import ./design { Design }
import ./workshop

const prefix = "design="

pub action copy_link() {
  skip if running

  here = router.url.cut('#').0
  link = "{window.origin}{here}#{prefix}{codec.base64_url(json.encode(workshop.design))}"
  if await Clipboard.write(link) {
    toasts.show("Copied a link to this curve.", kind: :success)
  } else {
    toasts.show("This browser wouldn't copy the link.", kind: :error)
  }
}

task open_link {
  restart on router.fragment()

  fragment = router.fragment()
  code = fragment.strip_prefix(prefix) else return
  if read(code) is some(shared) {
    if await may_replace_with(shared) { workshop.change(shared) }
  } else {
    toasts.show("That link is damaged, so its curve wasn't opened.", kind: :error)
  }

  // If the link stayed in the address, a reload would open it again over any later changes.
  router.replace("#")
}

fn read(code: Str) -> Design? {
  bytes = try codec.from_base64(code)
  json.try_decode<Design>(try bytes.utf8())
}

fn may_replace_with(shared: Design) -> Bool {
  if workshop.design == Design.first() or workshop.design == shared { return true }
  await dialog.confirm(
    "Open the curve in this link?",
    detail: "It will replace the one that you were working on.",
    accept: "Open it",
    decline: "Keep mine",
  )
}
