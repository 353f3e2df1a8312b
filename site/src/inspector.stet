// Exact figures for the selected point, and the buttons that add and remove points.
import icons
import ./curve { Side }
import ./icon_button { IconButton }
import ./joins
import ./number_field { NumberField }
import ./points
import ./selection
import ./spot { to_thousandths }
import ./workshop

live index = selection.index
live point = workshop.curve.points[@index]
live is_pinned = not workshop.curve.is_inner(@index)

pub view Inspector() {
  <div class="inspector" role="group" aria-label="Selected point" data-figures>
    <h3>{workshop.curve.name_of(@index)}</h3>
    <Fields key={@index}/>
  </div>
}

pub view PointButtons() {
  <div class="buttons">
    <IconButton label="Add a point" icon={icons.plus} on.click={points.add_in_widest_segment()}/>
    <IconButton
      label="Remove this point"
      icon={icons.trash_2}
      disabled={@is_pinned}
      on.click={points.remove_selected()}
    />
  </div>
}

view Fields() {
  <NumberField
    label="Time"
    unit="%"
    number={F64(@point.time) / 10.0}
    disabled={@is_pinned}
    on.enter={move_to(to_thousandths(value / 100.0), @point.progress)}
  />
  <NumberField
    label="Progress"
    unit="%"
    number={F64(@point.progress) / 10.0}
    disabled={@is_pinned}
    on.enter={move_to(@point.time, to_thousandths(value / 100.0))}
  />
  <div class="speeds">
    <SpeedField label="Speed before" side={:arriving}/>
    <SpeedField label="Speed after" side={:leaving}/>
  </div>
  <label class="linking">
    "Keep smooth"
    <input
      type="checkbox"
      role="switch"
      data-redrawn
      data-tip="Both handles turn together"
      checked={@point.is_linked}
      disabled={@is_pinned}
      on.change={if checked { points.smooth(@index) } else { unlink() }}
    />
  </label>
}

view SpeedField(label: Str, side: Side) {
  <NumberField
    label={label}
    unit="%/s"
    number={F64(joins.speed(@point.handle(side).slope, workshop.duration))}
    disabled={not workshop.curve.has_handle(@index, side)}
    on.enter={set_speed(side, value)}
  />
}

fn move_to(time: Int, progress: Int) {
  workshop.reshape(it => it.move_point(@index, time, progress))
}

fn set_speed(side: Side, percent_per_second: F64) {
  slope = to_thousandths(percent_per_second / workshop.design.steady_speed())
  workshop.reshape(it => it.set_handle(@index, side, @point.handle(side).reach, slope))
}

fn unlink() { workshop.reshape(it => it.unlink(@index)) }
