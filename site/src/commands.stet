// The page's keyboard shortcuts, and the help that lists them.
import widgets/dialog
import widgets/shortcuts { Command }
import ./dragging
import ./playback
import ./points
import ./spot { to_thousandths }
import ./workshop

type Action = undo | redo | add_point | add_at_playhead | remove_point | play | help

const commands: List<Command<Action>> = [
  Command { id: Action.undo, label: "Undo", keys: "mod+z" },
  Command { id: Action.redo, label: "Redo", keys: "mod+shift+z" },
  Command { id: Action.add_point, label: "Add a point", keys: "a" },
  Command { id: Action.add_at_playhead, label: "Add a point at the playhead", keys: "i" },
  Command { id: Action.remove_point, label: "Remove the selected point", keys: "backspace" },
  Command { id: Action.play, label: "Play or pause", keys: "p" },
  Command { id: Action.help, label: "Show this help", keys: "?" },
]

const second_keys: List<Command<Action>> = [
  Command { id: Action.redo, label: "Redo", keys: "mod+y" },
  Command { id: Action.remove_point, label: "Remove the selected point", keys: "delete" },
]

var listener = shortcuts.Listener()
var shows_help = false

pub fn press_key(event: KeyEvent) {
  if event.key == "Escape" { return dragging.end() }
  chosen = @listener.press(event, commands + second_keys) else return
  match chosen {
    :undo => workshop.undo_change()
    :redo => workshop.redo_change()
    :add_point => points.add_in_widest_segment()
    :add_at_playhead => points.add(to_thousandths(playback.time))
    :remove_point => points.remove_selected()
    :play => playback.toggle()
    :help => show_help()
  }
}

pub fn show_help() { @shows_help = true }

pub view Help() {
  if @shows_help {
    <dialog.Dialog aria-label="Help" on.close={@shows_help = false}>
      <div class="stack">
        <h2>"Shaping a curve"</h2>
        <p>
          "Drag a round point to say where the motion is at that time, and a diamond handle to say "
          "how fast it's going there. Escape abandons a drag."
        </p>
        <p>
          "Tab also reaches each of them. The arrow keys then move it, and further with Shift. "
          "Enter goes to its figures."
        </p>
        <shortcuts.Sheet commands={commands}/>
        <button on.click={@shows_help = false}>"Close"</button>
      </div>
    </dialog.Dialog>
  }
}
