// Keeps the design in the browser, where every tab shares it.
import storage
import widgets/toasts
import ./design { Design }
import ./dragging
import ./history

// Only this area outlasts a crash of the browser.
live saved =
  storage.slot("design", Design.first(), area: :unsent, on.outside_change: yield_to_other_tab())

// Earlier versions of the page saved here. This stands in until the first change.
live saved_earlier = storage.slot("design", Design.first())

live is_unreadable = @saved.found is none and (@saved.is_unreadable or @saved_earlier.is_unreadable)
live stand_in = if @is_unreadable { Design.first() } else { @saved_earlier.value }

pub live design = @saved.found else @stand_in

task report_unreadable {
  run while @is_unreadable

  message = "Your saved design couldn't be read, so the page has started afresh."
  toasts.show(message, kind: :warning, duration: 0s)
}

pub fn save(next: Design) { @saved.set(next) }

// Once another tab has changed the design, an undo or a drop here would erase its work.
fn yield_to_other_tab() {
  dragging.end()
  history.clear()
}
