// The designer's limit on sudden changes of speed, and the joins that break it.
import icons { Icon }
import ./joins { Join }
import ./number_field { NumberField }
import ./points
import ./settings
import ./workshop

pub view JoltList() {
  <header>
    <div>
      <h2 class="jolt-count">{workshop.jolts.size.with_noun("jolt", "jolts")}</h2>
      <p class="hint">"Joins where the speed jumps by more than your limit."</p>
    </div>
    <NumberField
      label="Jolt limit"
      unit="%/s"
      number={F64(workshop.design.jolt_limit)}
      on.enter={settings.set_jolt_limit(value)}
    />
  </header>
  <ul class="jolts" tabindex="-1" aria-label="Jolts">
    for index, join in workshop.all_joins key index {
      if join.is_flagged { <Jolt index={index} join={join}/> }
    }
    if workshop.jolts.is_empty() {
      <li class="calm"><Icon name={icons.circle_check}/>"No jolts, from start to finish."</li>
    }
  </ul>
}

view Jolt(index: Int, join: Join) {
  live name = workshop.curve.name_of(index)

  <li class="jolt">
    <Icon name={icons.zap}/>
    <div>
      <strong>"{@name} jumps by {join.jump} %/s"</strong>
      <p class="hint">"From {join.before} to {join.after} %/s"</p>
    </div>
    <button class="small" data-redrawn aria-label="Smooth {@name}" on.click={points.smooth(index)}>
      "Smooth"
    </button>
  </li>
}
