// Alphorn Across the Valley: find the one call that pleases every herder.
import ./call_panel { CallPanel }
import ./valley { Valley }

view Page() {
  <main class="dark">
    <header>
      <h1>"Alphorn " <span>"Across the Valley"</span></h1>
    </header>
    <Valley/>
    <div class="desk"><CallPanel/></div>
  </main>
}
