// Figures in a row. The curve and its stops share these, so that they're rounded alike.
import ./figures
import ./spot { Spot, from_thousandths }
import ./workshop

pub view Measures(children: view()) {
  <dl>children()</dl>
}

pub view Measure(name: Str, figure: Str, detail: Str) {
  <div>
    <dt class="hint">{name}</dt>
    <dd class="figure">{figure}</dd>
    <dd class="hint">{detail}</dd>
  </div>
}

pub view Overshoot(peak: Spot?) {
  if peak is some(spot) {
    <Measure
      name="Overshoot"
      figure={figures.small_percent(spot.progress - 1.0)}
      detail={at(spot.time)}
    />
  } else {
    <Measure name="Overshoot" figure="None" detail="peaks at 100%"/>
  }
}

pub view Settling(time: F64) {
  <Measure
    name="Settles in"
    figure={figures.milliseconds(time, workshop.duration)}
    detail="to ±{figures.percent(from_thousandths(workshop.design.band))}"
  />
}

pub fn at(time: F64) -> Text { "at {figures.milliseconds(time, workshop.duration)}" }
