import widgets/toasts
import widgets/tooltips
import ./editor { Editor }
import ./toolbar { Toolbar }
import ./workshop

view Page() {
  <div class="workshop" on.keydown.escape={workshop.cancel_drag()}>
    <Toolbar/>
    <main>
      <Editor/>
    </main>
    <toasts.ToastList/>
    <tooltips.Tooltips/>
  </div>
}
