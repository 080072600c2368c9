import ./stage { Stage }
import ./toolbar { Toolbar }

view Page() {
  <main class="dark">
    <header><h1>"Rivers on the Ice"</h1></header>
    <div class="field">
      <Toolbar/>
      <Stage/>
    </div>
  </main>
}
