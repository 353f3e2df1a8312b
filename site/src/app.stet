import widgets/toasts
import widgets/tooltips
import ./commands
import ./editor { Editor }
import ./toolbar { Toolbar }

view Page() {
  <div class="workshop" on.keydown={commands.press_key(event)}>
    <Toolbar/>
    <main>
      <Editor/>
    </main>
    <commands.Help/>
    <toasts.ToastList/>
    <tooltips.Tooltips/>
  </div>
}
