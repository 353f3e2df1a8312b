import icons { Icon }
import widgets/dialog
import ./commands
import ./history
import ./icon_button { IconButton }
import ./import_box
import ./paths
import ./presets { Preset }
import ./sharing
import ./workshop

pub view Toolbar() {
  <header class="toolbar">
    <h1>"Easing Curve " <span>"Workshop"</span></h1>
    <div class="presets" role="group" aria-label="Start from">
      for preset in Preset.all {
        <PresetButton preset={preset}/>
      }
    </div>
    <div class="actions">
      <IconButton
        label="Undo"
        icon={icons.undo_2}
        disabled={not history.can_undo}
        on.click={workshop.undo_change()}
      />
      <IconButton
        label="Redo"
        icon={icons.redo_2}
        disabled={not history.can_redo}
        on.click={workshop.redo_change()}
      />
      <IconButton label="Help" icon={icons.circle_question_mark} on.click={commands.show_help()}/>
      <button class="import" on.click={import_box.open()}>
        <Icon class="wide-only" name={icons.clipboard_paste}/>"Import"
      </button>
      <button class="primary" on.click={sharing.copy_link()}>
        <Icon class="wide-only" name={icons.link}/>"Copy link"
      </button>
    </div>
  </header>
}

view PresetButton(preset: Preset) {
  <button
    class="ghost"
    aria-pressed={workshop.curve == preset.curve()}
    on.click={start_from(preset)}
  >
    <svg viewBox="0 -1350 1000 1550" preserveAspectRatio="none" aria-hidden="true">
      <path d={paths.of_curve(preset.curve())}/>
    </svg>
    {preset.label}
  </button>
}

action start_from(preset: Preset) {
  skip if running

  if await may_replace_with(preset) { workshop.set_curve(preset.curve()) }
}

fn may_replace_with(preset: Preset) -> Bool {
  if Preset.all.any(other => other.curve() == workshop.design.curve) { return true }
  await dialog.confirm(
    "Start from {preset.label}?",
    detail: "It will replace the curve that you were working on.",
    accept: "Replace it",
    decline: "Keep mine",
  )
}
