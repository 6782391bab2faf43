import widgets/tooltips
import ./views/catalog { Catalog }
import ./views/finalists { Finalists }
import ./views/masthead { Masthead }
import ./views/method { Method }
import ./views/notices { Notices }
import ./views/room { Room }
import ./views/settings { Settings }
import ./views/stage { Stage }

view Page() {
  <div class="app">
    <Masthead/>
    <Settings/>
    <main class="results">
      <Stage/>
      <Catalog/>
      <Finalists/>
      <Room/>
      <Method/>
    </main>
    <Notices/>
    <tooltips.Tooltips/>
  </div>
}
