// Alphorn Across the Valley: find the one call that pleases every herder.
import ./valley { Valley }

view Page() {
  <main class="dark">
    <header><h1>"Alphorn " <span>"Across the Valley"</span></h1></header>
    <Valley/>
  </main>
}
