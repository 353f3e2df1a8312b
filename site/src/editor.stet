// The graph of progress against time.
import ./figures
import ./graph { Drawing, Grid }
import ./paths
import ./scale { Scale }
import ./workshop

pub view Editor() {
  live scale = Scale.of_curve(workshop.design.curve)

  <section class="editor card" aria-label="Curve">
    <header>
      <h2>"Progress"</h2>
    </header>
    <div class="plot" id="curve-plot">
      <Grid scale={@scale}>
        view unit_label(progress) { {figures.percent(progress)} }
      </Grid>
      <Drawing scale={@scale} label="Progress against time">
        <path class="target" d="M0,-1000 H1000"/>
        <path class="curve" d={paths.of_curve(workshop.curve)}/>
      </Drawing>
    </div>
  </section>
}
