import widgets/tooltips
import ./calendar { Calendar }
import ./panels { Panels }
import ./stage { Stage }
import ./toolbar { Toolbar }

view Page() {
  <main class="dark">
    <header><h1>"Rivers on the Ice"</h1><Calendar/></header>
    <div class="field">
      <Toolbar/>
      <Stage/>
    </div>
    <Panels/>
    <tooltips.Tooltips/>
  </main>
}
