import browser
import ./number_field { NumberField }
import ./tokens
import ./workshop

// The field reads a bare number, as her language writes it. Any other entry bubbles up unread.
pub view DurationField() {
  <div on.change={take_time(event)}>
    <NumberField
      label="Duration"
      unit="ms"
      number={F64(workshop.duration)}
      on.enter={workshop.set_duration(value)}
    />
  </div>
}

fn take_time(event: TextEvent) {
  field = browser.event_of(event.handle)?.target?.as<HTMLInputElement>() else return
  workshop.set_duration(tokens.lone_time(field.value) else return)
  field.value = "{workshop.duration}"
}
