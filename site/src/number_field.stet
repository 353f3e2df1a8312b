// A labeled field for a number and its unit. It reports an entry once that's finished, and then
// shows the value that was really taken, which may be the nearest that's allowed.
pub view NumberField(label: Str, unit: Str, number: F64, disabled: Bool = false, on.enter: F64) {
  <label>
    {label}
    <span class="input">
      <input aria-label={label} value={number} disabled={disabled} on.change={on.enter(value)}/>
      <span class="unit">{unit}</span>
    </span>
  </label>
}
