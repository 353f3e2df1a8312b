import browser
import ./duration { nearest_duration }
import ./number_field { NumberField }
import ./settings
import ./tokens
import ./workshop

pub view DurationField() {
  <div on.mount={element.on_change(event => drop_unit(event), capture: true)}>
    <NumberField
      label="Duration"
      unit="ms"
      number={F64(workshop.duration)}
      on.enter={settings.set_duration(value)}
    />
  </div>
}

// The field reads a bare number, as her language writes it, and calls anything else invalid. So a
// time with a unit is rewritten before the field hears of it, as a whole number that any language
// reads alike.
fn drop_unit(event: Event) {
  field = event.target?.as<HTMLInputElement>() else return
  field.value = "{nearest_duration(tokens.lone_time(field.value) else return)}"
}
