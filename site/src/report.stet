// What the page has measured about the motion.
import ./duration_field { DurationField }
import ./figures
import ./jolt_list { JoltList }
import ./measure { Measure, Measures, Overshoot, Settling, at }
import ./number_field { NumberField }
import ./settings
import ./workshop

pub view Report() {
  live top = workshop.motion.top_speed()

  <section class="report card" aria-label="Measures">
    <header>
      <h2>"Measures " <span class="hint">"of the curve"</span></h2>
      <DurationField/>
      <NumberField
        label="Settled within"
        unit="%"
        number={F64(workshop.design.band) / 10.0}
        on.enter={settings.set_band(value)}
      />
    </header>
    <Measures>
      <Overshoot peak={workshop.peak}/>
      <Settling time={workshop.settling_time}/>
      <Measure
        name="Top speed"
        figure="{figures.short(@top.speed.abs() * workshop.design.steady_speed(), 0)} %/s"
        detail={at(@top.time)}
      />
    </Measures>
    <JoltList/>
  </section>
}
