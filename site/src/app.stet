import widgets/toasts
import widgets/tooltips
import ./commands
import ./editor { Editor }
import ./report { Report }
import ./speed_graph { SpeedGraph }
import ./toolbar { Toolbar }

view Page() {
  <div class="workshop" on.keydown={commands.press_key(event)}>
    <Toolbar/>
    <main>
      <Editor/>
      <Report/>
      <SpeedGraph/>
    </main>
    <commands.Help/>
    <toasts.ToastList/>
    <tooltips.Tooltips/>
  </div>
}
