import ./editor { Editor }
import ./toolbar { Toolbar }

view Page() {
  <div class="workshop">
    <Toolbar/>
    <main>
      <Editor/>
    </main>
  </div>
}
