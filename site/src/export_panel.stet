// The tolerance, and the stops that follow from it, as code to take away.
import browser
import extra/code_view
import extra/viewer_parts
import widgets/tabs
import ./figures
import ./formats { Format }
import ./measure { Measures, Overshoot, Settling }
import ./motion { Motion }
import ./settings
import ./spot { from_thousandths }
import ./stop { max_tolerance, min_tolerance }
import ./workshop

pub var shows_stops = true
var format = Format.css

live code = @format.write(workshop.stops, workshop.duration)
live played = Motion.straight_through(workshop.stops.spots())

pub view ExportPanel() {
  <section class="export card" aria-label="Export">
    <div class="choices">
      <header>
        <h2>"Export"</h2>
        <label>
          <input type="checkbox" role="switch" checked={edit @shows_stops}/>"Show stops"
        </label>
      </header>
      <ToleranceSlider/>
      <RoundFigures/>
      <p class="summary">
        <strong>"{workshop.stops.list.size} stops"</strong>
        <span class="hint">
          "widest gap {figures.percent(workshop.stops.widest_gap(workshop.motion), places: 2)}"
        </span>
      </p>
      <p class="hint">"As a browser plays these stops:"</p>
      <Measures>
        <Overshoot peak={@played.overshoot()}/>
        <Settling time={@played.settling_time(from_thousandths(workshop.design.band))}/>
      </Measures>
    </div>
    <div class="output">
      <tabs.Tabs
        id="formats"
        aria-label="Format"
        items={Format.all}
        selected={@format}
        on.select={@format = value}
      >
        view label(choice) { {choice.label} }
      </tabs.Tabs>
      <tabs.Panel id="formats">
        <code_view.Code
          text={@code}
          language={if @format == :json { "json" } else { "css" }}
          line_numbers={false}
        >
          view buttons() {
            <viewer_parts.Button on.click={Files.download(File(["{@code}\n"], @format.file_name))}>
              "Save"
            </viewer_parts.Button>
          }
        </code_view.Code>
      </tabs.Panel>
      <p class="hint">{usage(@format)}</p>
    </div>
  </section>
}

view ToleranceSlider() {
  live tolerance = workshop.design.tolerance
  live shown = figures.percent(from_thousandths(@tolerance))

  <label class="tolerance">
    <span>"Stay within " <strong>{@shown}</strong> " of the curve"</span>
    <input
      type="range"
      aria-label="Tolerance"
      aria-valuetext={@shown}
      min={min_tolerance}
      max={max_tolerance}
      value={@tolerance}
      on.input={settings.set_tolerance(value)}
    />
  </label>
}

view RoundFigures() {
  live is_on = workshop.design.round_figures

  <label class="round-figures">
    <input
      type="checkbox"
      role="switch"
      checked={@is_on}
      on.change={settings.set_round_figures(checked)}
    />
    "Round figures"
  </label>
  if @is_on {
    not_round = workshop.stops.count_not_round(workshop.curve)
    (exact, others) = (not_round.on_corner_or_still, not_round.for_tolerance)
    <div class="roundness hint">
      if exact + others == 0 { <p>"Every stop is round."</p> }
      if exact > 0 {
        <p>
          {exact.with_noun("corner or still point stays", "corners or still points stay")}
          " exact, not round."
        </p>
      }
      if others > 0 {
        <p>"{others.with_noun("stop isn't", "stops aren't")} round, to keep the tolerance."</p>
      }
    </div>
  }
}

table usage(choice: Format) -> Str {
  :css       => "Give both variables to any transition or animation."
  :keyframes => "For browsers without linear(). This slides an element by its own width."
  :json      => "Each stop is a time and a progress, as fractions of the whole."
}
