// What the page has measured about the motion.
import ./figures
import ./jolt_list { JoltList }
import ./number_field { NumberField }
import ./spot { from_thousandths }
import ./workshop

pub view Report() {
  live top = workshop.motion.top_speed()

  <section class="report card" aria-label="Measures">
    <header>
      <h2>"Measures"</h2>
      <NumberField
        label="Duration"
        unit="ms"
        number={F64(workshop.duration)}
        on.enter={workshop.set_duration(value)}
      />
      <NumberField
        label="Settled within"
        unit="%"
        number={F64(workshop.design.band) / 10.0}
        on.enter={workshop.set_band(value)}
      />
    </header>
    <dl>
      if workshop.peak is some(peak) {
        <Measure
          name="Overshoot"
          figure={figures.small_percent(peak.progress - 1.0)}
          detail={at(peak.time)}
        />
      } else {
        <Measure name="Overshoot" figure="None" detail="peaks at 100%"/>
      }
      <Measure
        name="Settles in"
        figure={figures.milliseconds(workshop.settling_time, workshop.duration)}
        detail="to ±{figures.percent(from_thousandths(workshop.design.band))}"
      />
      <Measure
        name="Top speed"
        figure="{figures.short(@top.speed.abs() * workshop.design.steady_speed(), 0)} %/s"
        detail={at(@top.time)}
      />
    </dl>
    <JoltList/>
  </section>
}

view Measure(name: Str, figure: Str, detail: Str) {
  <div>
    <dt class="hint">{name}</dt>
    <dd class="figure">{figure}</dd>
    <dd class="hint">{detail}</dd>
  </div>
}

fn at(time: F64) -> Text { "at {figures.milliseconds(time, workshop.duration)}" }
