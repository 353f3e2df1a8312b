import browser
import widgets/dialog
import widgets/toasts
import widgets/tooltips
import ./commands
import ./editor { Editor }
import ./export_panel { ExportPanel }
import ./focus
import ./import_box { ImportBox }
import ./preview { Preview }
import ./report { Report }
import ./speed_graph { SpeedGraph }
import ./toolbar { Toolbar }

view Page() {
  <div class="workshop" on.mount={focus.attach(element)} on.keydown={commands.press_key(event)}>
    <Toolbar/>
    <main>
      <div class="column">
        <Editor/>
        <SpeedGraph/>
      </div>
      <div class="column">
        <Report/>
        <Preview/>
      </div>
      <ExportPanel/>
    </main>
    <commands.Help/>
    <ImportBox/>
    <dialog.ConfirmDialog/>
    <toasts.ToastList/>
    <tooltips.Tooltips/>
  </div>
}
