// The box that an easing is pasted into. Closing it keeps the text, in case that was a slip.
import widgets/dialog
import ./import_refusal { ImportRefusal }
import ./workshop

var is_open = false
var text = ""
var smooths = true
var refusal: ImportRefusal? = none

pub fn open() { @is_open = true }

fn close() {
  @is_open = false
  @refusal = none
}

fn submit() {
  workshop.import_easing(@text, if @smooths { :smooth } else { :straight }) catch reason {
    @refusal = reason
    return
  }

  @text = ""
  close()
}

pub view ImportBox() {
  if @is_open {
    <dialog.Dialog aria-label="Import an easing" on.close={close()}>
      <form on.submit={submit()} on.input={@refusal = none}>
        <h2>"Import an easing"</h2>
        <p>"Importing replaces your curve. Undo brings it back."</p>
        <label>
          "Easing"
          <textarea
            aria-label="Easing"
            autofocus
            spellcheck="false"
            autocapitalize="off"
            placeholder="transition: transform 300ms ease-out;"
            value={edit @text}
          ></textarea>
          <small>
            "Paste a keyword such as ease-out, cubic-bezier(…), linear(…) or "
            "spring(mass, stiffness, damping). A whole declaration will do."
          </small>
        </label>
        <div>
          <label>
            <input type="checkbox" role="switch" checked={edit @smooths}/>"Smooth it"
          </label>
          <p class="hint">"Turns linear(…) into a few smooth points, and not straight segments."</p>
        </div>
        if @refusal is some(reason) {
          <p class="alert danger" role="alert">{reason.message()}</p>
        }
        <footer>
          <button type="button" on.click={close()}>"Cancel"</button>
          <button class="primary">"Import it"</button>
        </footer>
      </form>
    </dialog.Dialog>
  }
}
